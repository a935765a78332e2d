import test_tabs { BrowserTab, css }
import ./helpers { drawn_twins, open_quietly, text_of, workshop_square }
import ./model { Floor, twins_in }

with test_tabs

fn hold(tab: BrowserTab, key: Str, repeats: Int) {
  tab.key_down(key)
  for _ in 0..repeats { tab.key_repeat(key) }
  tab.key_up(key)
}

// From the start, a second somersault in any direction would move the twins again.
const open_floor = ".......-n......-..N....-.......-....A..-.......-.....a."

test "each key makes its own somersault, and just one however long it's held" {
  (move, arrow, letter) =
    each(("U", "up", "w"), ("R", "right", "d"), ("D", "down", "s"), ("L", "left", "a"))
  floor = Floor(open_floor)
  tab = open_quietly("/?plan={open_floor}&from=home")
  tab.focus(css(".pad .way-{arrow}"))
  hold(tab, each(arrow, letter, "enter", "space"), each(0, 1))
  expect drawn_twins(tab) == twins_in(floor.after(floor.start(), move))
  expect text_of(tab, "#moves") == "1"
}

test "a key on a square of the workshop makes one change, however long it's held" {
  (row, expected) = each((1, "Column 3, row 1: Drum"), (3, "Column 3, row 3: Bare floor"))
  tab = open_quietly("/?build=room")
  tab.click("Drum")
  tab.focus(workshop_square(3, row))
  hold(tab, each("enter", "space"), each(0..3))
  expect tab.name_of(workshop_square(3, row)) == expected
  tab.click("Undo")
  expect tab.is_disabled("Undo")
}

test "Enter that's held a little too long leaves the furniture where it was put" {
  tab = open_quietly("/?build=room")
  tab.focus(workshop_square(3, 1))
  tab.key_down("enter")
  tab.key_repeat("enter")
  tab.key_up("enter")
  expect tab.name_of(workshop_square(3, 1)) == "Column 3, row 1: Sofa"
}
