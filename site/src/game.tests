import test_tabs { css, open_tab }
import ./helpers { drawn_twins, play, text_of }

with test_tabs

test "Undo takes back a mirror or a somersault, and Redo makes it again" {
  tab = open_tab("/?room=lets-pretend")
  expect tab.is_disabled("Undo") and tab.is_disabled("Redo") and tab.is_disabled("Restart")
  play(tab, "LULM")
  tab.click("Undo")
  expect tab.is_visible("Nora up, Aron up") and tab.count(css(".outline")) == 1
  tab.press("z")
  expect drawn_twins(tab) == "3,0 back / 1,1 hands" and text_of(tab, "#moves") == "2"
  tab.click("Redo")
  tab.press("y")
  expect tab.is_visible("Nora up, Aron down") and text_of(tab, "#moves") == "4"
  expect tab.is_disabled("Redo")
}

test "a move that changed nothing leaves nothing to undo" {
  tab = open_tab("/")
  play(tab, "LM")
  expect tab.is_disabled("Undo")
}

test "a restart can be undone, even if it was pressed twice" {
  tab = open_tab("/")
  play(tab, "RD")
  tab.click("Restart")
  tab.press("r")
  expect drawn_twins(tab) == "0,1 feet / 4,1 feet" and text_of(tab, "#moves") == "0"
  tab.click("Undo")
  expect drawn_twins(tab) == "1,2 back / 3,2 back" and text_of(tab, "#moves") == "2"
}

test "the keys go on working after the finish is undone" {
  tab = open_tab("/")
  play(tab, "RDD")
  tab.press("ctrl+z")
  tab.press("w")
  expect drawn_twins(tab) == "1,1 feet / 3,1 feet" and tab.count(css(".applause")) == 0
}

test "Undo doesn't reach back into the room before" {
  tab = open_tab("/")
  play(tab, "RDD")
  tab.click("Next room")
  tab.press("z")
  expect drawn_twins(tab) == "1,1 feet / 3,1 feet" and tab.is_disabled("Undo")
}
