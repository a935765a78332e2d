import json
import ./plan { Plan }

// Each number gives another plan.
fn numbered(number: Int) -> Plan {
  plan.of_tiles(4, 3, List.filled_by(12, bit => if (number >> bit) % 2 == 1 {
    :drum
  } else {
    :floor
  }))
}

test "Undo reaches back a thousand changes and no further, and Redo brings them all back" {
  var history = History(numbered(0))
  for number in 1..=1002 { history.change_to(numbered(number)) }
  for number in reverse 2..1002 {
    history.undo()
    expect history.current == numbered(number)
  }

  expect not history.can_undo()
  for number in 3..=1002 {
    history.redo()
    expect history.current == numbered(number)
  }

  expect not history.can_redo()
}

test "a history reads back as it was saved" (history: History) {
  expect json.try_decode<History>(json.encode(history)) == history
}
