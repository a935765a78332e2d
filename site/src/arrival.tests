import json
import test_tabs { css }
import ./helpers {
  carrying_on, choose_room, click_and_wait, come_back_from, copy_kept_rooms, drawn_twins,
  expect_start, first_words, moves_of, open_quietly, play, put, text_of,
}
import ./levels

with test_tabs

test "a finished room opens at its start from Rooms or by Back, and its best stands" {
  tab = open_quietly("/")
  play(tab, "RDD")
  tab.click("Rooms")
  tab.press("escape")
  expect tab.is_visible("3 moves, right on par.")
  choose_room(tab, "first-steps")
  expect_start(tab)
  play(tab, "R")
  choose_room(tab, "first-steps")
  expect text_of(tab, "#moves") == "1"
  play(tab, "DD")
  tab.click("Build a room")
  tab.back()
  expect_start(tab)
  tab.click("Rooms")
  expect text_of(tab, "#door-first-steps small") == "Par 3 · best 3"
}

test "Play this room opens a finished room at its start" {
  tab = open_quietly("/?build=room")
  tab.click("Play this room")
  play(tab, "UDDDDL")
  expect tab.is_visible("6 moves, right on par.")
  tab.click("Build a room")
  tab.click("Play this room")
  expect_start(tab)
}

test "kept moves that would finish a room don't open it already won" {
  tab = open_quietly("/")
  moves = json.encode(Map.of([levels.all[0].room], room => (room.plan.code(), moves_of("RDD"))))
  tab.store(:session, "pretend-mirror-unfinished", `{"moves":` + moves + `}`)
  tab.reload()
  expect_start(tab)
}

test "a look in at the workshop, or choosing the open room, keeps its moves and its Redo" {
  tab = open_quietly("/")
  play(tab, "R")
  tab.set_storage_full(each(false, true))
  play(tab, "LR")
  tab.press("z")
  tab.click("Build a room")
  tab.back()
  choose_room(tab, "first-steps")
  expect text_of(tab, "#moves") == "2" and tab.is_enabled("Redo")
}

test "a page that's brought back takes up a later load's moves, even if there are as many" {
  (own, later) = each(("LULM", "LULD"), ("LULD", "LULM"), ("LULD", "LULR"))
  (tab, other) = (open_quietly("/?room=lets-pretend"), open_quietly("/?room=lets-pretend"))
  play(tab, own)
  play(other, later)
  expect text_of(tab, "#moves") == "4" and text_of(other, "#moves") == "4"
  twins = drawn_twins(other)
  come_back_from(tab, other)
  expect drawn_twins(tab) == twins
}

test "a room that a later load finished has nothing to undo, even if this one restarted it" {
  (tab, other) = (open_quietly("/"), open_quietly("/"))
  play(tab, "R")
  tab.press("r")
  tab.fire_event(css("html"), "pageshow")
  expect tab.is_enabled("Undo")
  play(other, "RDD")
  come_back_from(tab, other)
  expect text_of(tab, "#moves") == "0" and tab.is_disabled("Undo")
}

test "a hint outlasts choosing the open room, but not a look in at the workshop" {
  tab = open_quietly("/?room=bump")
  play(tab, "DR")
  for key in ["z", "h"] { tab.press(key) }
  hint = "Send Nora right. From here you can finish in 3 moves."
  expect text_of(tab, ".commentary") == hint
  choose_room(tab, "bump")
  expect text_of(tab, ".commentary") == hint and tab.count(css(".way-right.suggested")) == 1
  tab.click("Build a room")
  tab.back()
  expect text_of(tab, ".commentary") == first_words and tab.count(css(".suggested")) == 0
  expect text_of(tab, "#moves") == "1"
  tab.press("ctrl+shift+z")
  expect text_of(tab, "#moves") == "2"
}

test "coming to the open room by another address ends a hint, and keeps Redo" {
  tab = open_quietly("/?room=bump&from=a-friend")
  play(tab, "DR")
  for key in ["z", "h"] { tab.press(key) }
  expect tab.count(css(".suggested")) == 1
  choose_room(tab, "bump")
  expect text_of(tab, ".commentary") == first_words and tab.count(css(".suggested")) == 0
  expect text_of(tab, "#moves") == "1" and tab.is_enabled("Redo")
}

test "the page says that it's carrying on just once, however the player comes back" {
  tab = open_quietly("/?build=room")
  put(tab, "Sofa", 4, 3)
  click_and_wait(tab, "Play this room")
  play(tab, "DDM")
  tab.click("Build a room")
  put(tab, "Aron's mat", 4, 1)
  click_and_wait(tab, "Play this room")
  expect text_of(tab, ".commentary") == carrying_on
  tab.click("Build a room")
  tab.back()
  expect text_of(tab, "#moves") == "3" and text_of(tab, ".commentary") == first_words
  tab.click("Build a room")
  click_and_wait(tab, "Play this room")
  expect text_of(tab, "#moves") == "3" and text_of(tab, ".commentary") == first_words
}

test "a page that's brought back keeps its Redo, unless a later load has finished a room" {
  (moves, can_redo) = each(("DRR", true), ("DRRD", false))
  (tab, later) = (open_quietly("/"), open_quietly("/"))
  play(tab, "RD")
  tab.press("z")
  copy_kept_rooms(tab, later)
  later.visit("/?room=bump")
  play(later, moves)
  come_back_from(tab, later)
  expect text_of(tab, "h2, #moves") == "First Steps | 1" and tab.is_enabled("Undo")
  expect tab.is_enabled("Redo") == can_redo
}
