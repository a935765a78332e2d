import test_tabs { css, wait }
import ./helpers { drawn_twins, open_quietly, play, play_to_finish, text_of }

with test_tabs

test "Undo takes back a mirror or a somersault, and Redo makes it again" {
  tab = open_quietly("/?room=lets-pretend")
  expect tab.is_disabled("Undo") and tab.is_disabled("Redo") and tab.is_disabled("Restart")
  play(tab, "LULM")
  tab.click("Undo")
  expect tab.is_visible("Nora up, Aron up") and tab.count(css(".outline")) == 1
  tab.press("z")
  expect drawn_twins(tab) == "4,1 back / 2,2 hands" and text_of(tab, "#moves") == "2"
  tab.click("Redo")
  tab.press("y")
  expect tab.is_visible("Nora up, Aron down") and text_of(tab, "#moves") == "4"
  expect tab.is_disabled("Redo")
}

test "a move that changed nothing leaves nothing to undo" {
  tab = open_quietly("/")
  play(tab, "LM")
  expect tab.is_disabled("Undo")
}

test "a restart can be undone, even if it was pressed twice" {
  tab = open_quietly("/")
  play(tab, "RD")
  tab.click("Restart")
  tab.press("r")
  expect drawn_twins(tab) == "1,2 feet / 5,2 feet" and text_of(tab, "#moves") == "0"
  tab.click("Undo")
  expect drawn_twins(tab) == "2,3 back / 4,3 back" and text_of(tab, "#moves") == "2"
}

test "the keys go on working after the finish is undone" {
  tab = open_quietly("/")
  play(tab, "RDD")
  tab.press("ctrl+z")
  tab.press("w")
  expect drawn_twins(tab) == "2,2 feet / 4,2 feet" and tab.count(css(".applause")) == 0
}

test "Undo doesn't reach back into the room before" {
  tab = open_quietly("/")
  play_to_finish(tab, "RDD")
  tab.click("Next room")
  tab.press("z")
  expect drawn_twins(tab) == "2,2 feet / 4,2 feet" and tab.is_disabled("Undo")
}

test "a half-played room outlasts a reload, and its moves can still be undone" {
  tab = open_quietly("/?room=lets-pretend")
  play(tab, "LULM")
  tab.reload()
  expect drawn_twins(tab) == "3,1 feet / 3,2 back" and text_of(tab, "#moves") == "4"
  expect tab.is_visible("Nora up, Aron down")
  tab.click("Undo")
  expect tab.is_visible("Nora up, Aron up") and text_of(tab, "#moves") == "3"
}

test "a slip of Back loses no moves" {
  tab = open_quietly("/")
  play_to_finish(tab, "RDD")
  tab.click("Next room")
  play(tab, "DD")
  tab.back()
  tab.forward()
  expect drawn_twins(tab) == "2,4 back / 4,4 back" and text_of(tab, "#moves") == "2"
}

test "a hint names the next move of a shortest finish, and goes once a move is made" {
  tab = open_quietly("/?room=lets-pretend")
  tab.click("Hint")
  expect text_of(tab, ".commentary") == "Send Nora left. From here you can finish in 5 moves."
  expect tab.count(css(".suggested")) == 1 and tab.count(css(".way-left.suggested")) == 1
  expect text_of(tab, "#moves") == "0"
  play(tab, "LUL")
  expect tab.count(css(".suggested")) == 0
  tab.press("h")
  expect text_of(tab, ".commentary")
    == "Declare the new mirror. From here you can finish in 2 moves."
}

test "a hint marks its own button and no other, for each of the five moves" {
  (id, moves, advice, button) = each(
    ("lets-pretend", "LULM", "Send Nora up.", ".way-up"),
    ("bump", "DR", "Send Nora right.", ".way-right"),
    ("bump", "DRR", "Send Nora down.", ".way-down"),
    ("lets-pretend", "", "Send Nora left.", ".way-left"),
    ("lets-pretend", "LUL", "Declare the new mirror.", ".declare"),
  )
  tab = open_quietly("/?room={id}")
  play(tab, moves)
  expect tab.count(css(".suggested")) == 0
  tab.click("Hint")
  expect text_of(tab, ".commentary").starts_with(advice)
  expect tab.count(css(".suggested")) == 1 and tab.count(css("{button}.suggested")) == 1
}

test "following the hints finishes every room on par" {
  set_time_limit(120s)
  listed = levels.all[each(0..levels.all.size)]
  tab = open_quietly("/?room={listed.id}")
  for _ in 0..listed.par {
    tab.click("Hint")
    tab.click(css(".suggested"))
  }

  expect text_of(tab, ".applause p") == "{listed.par} moves, right on par."
    and tab.is_disabled("Hint")
}

test "the par routine is shown without touching the player's own routine or score" {
  tab = open_quietly("/")
  play_to_finish(tab, "RLRLRLRDD")
  tab.click("Watch par")
  expect drawn_twins(tab) == "1,2 feet / 5,2 feet"
  wait(1s)
  for key in ["up", "z", "r", "h"] { tab.press(key) }
  expect drawn_twins(tab) == "2,2 hands / 4,2 hands" and text_of(tab, "#moves") == "1"
  wait(2s)
  expect drawn_twins(tab) == "2,4 feet / 4,4 feet" and text_of(tab, "#moves") == "3"
  wait(2s)
  expect text_of(tab, ".applause p") == "9 moves, 6 over par."
}

test "the show stops when it's told to, or when the room changes" {
  tab = open_quietly("/")
  play_to_finish(tab, "RDD")
  tab.click("Next room")
  play_to_finish(tab, "DDUDUD")
  tab.click("Watch par")
  tab.click("Stop watching")
  wait(1s)
  expect text_of(tab, "#moves") == "6"
  tab.click("Watch par")
  tab.back()
  wait(2s)
  expect text_of(tab, "h2") == "First Steps" and drawn_twins(tab) == "1,2 feet / 5,2 feet"
}

test "a hint says when there's no way to finish" {
  tab = open_quietly("/?room=second-thoughts")
  play(tab, "URRM")
  tab.click("Hint")
  expect text_of(tab, ".commentary") == "There's no way to finish from here. Undo, or restart."
  expect tab.count(css(".suggested")) == 0
}
