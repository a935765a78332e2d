import json
import ./plan { Plan }

// Each number gives another plan.
fn numbered(number: Int) -> Plan {
  plan.of_tiles(4, 3, List.filled_by(12, bit => if (number >> bit) % 2 == 1 {
    :drum
  } else {
    :floor
  }))
}

test "Undo reaches back a thousand changes and no further, and Redo brings them all back" {
  var revisions = Revisions(numbered(0))
  for number in 1..=1002 { revisions.change_to(numbered(number)) }
  for number in reverse 2..1002 {
    revisions.undo()
    expect revisions.current == numbered(number)
  }

  expect not revisions.can_undo()
  for number in 3..=1002 {
    revisions.redo()
    expect revisions.current == numbered(number)
  }

  expect not revisions.can_redo()
}

test "revisions read back as they were saved" (revisions: Revisions) {
  expect json.try_decode<Revisions>(json.encode(revisions)) == revisions
}
