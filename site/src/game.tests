import test_tabs { css }
import ./helpers { drawn_twins, open_quietly, play, play_to_finish, text_of }

with test_tabs

test "Undo takes back a mirror or a somersault, and Redo makes it again" {
  tab = open_quietly("/?room=lets-pretend")
  expect tab.is_disabled("Undo") and tab.is_disabled("Redo") and tab.is_disabled("Restart")
  play(tab, "LULM")
  tab.click("Undo")
  expect tab.is_visible("Nora up, Aron up") and tab.count(css(".outline")) == 1
  tab.press("z")
  expect drawn_twins(tab) == "4,1 back / 2,2 hands" and text_of(tab, "#moves") == "2"
  tab.click("Redo")
  tab.press("y")
  expect tab.is_visible("Nora up, Aron down") and text_of(tab, "#moves") == "4"
  expect tab.is_disabled("Redo")
}

test "a move that changed nothing leaves nothing to undo" {
  tab = open_quietly("/")
  play(tab, "LM")
  expect tab.is_disabled("Undo")
}

test "a restart can be undone, even if it was pressed twice" {
  tab = open_quietly("/")
  play(tab, "RD")
  tab.click("Restart")
  tab.press("r")
  expect drawn_twins(tab) == "1,2 feet / 5,2 feet" and text_of(tab, "#moves") == "0"
  tab.click("Undo")
  expect drawn_twins(tab) == "2,3 back / 4,3 back" and text_of(tab, "#moves") == "2"
}

test "the keys go on working after the finish is undone" {
  tab = open_quietly("/")
  play(tab, "RDD")
  tab.press("ctrl+z")
  tab.press("w")
  expect drawn_twins(tab) == "2,2 feet / 4,2 feet" and tab.count(css(".applause")) == 0
}

test "Undo doesn't reach back into the room before" {
  tab = open_quietly("/")
  play_to_finish(tab, "RDD")
  tab.click("Next room")
  tab.press("z")
  expect drawn_twins(tab) == "2,2 feet / 4,2 feet" and tab.is_disabled("Undo")
}
