import json
import test_tabs { css }
import ./helpers {
  choose_room, come_back_from, drawn_twins, expect_start, moves_of, open_quietly, play, text_of,
}
import ./levels

with test_tabs

test "a finished room opens at its start from Rooms or by Back, and its best stands" {
  tab = open_quietly("/")
  play(tab, "RDD")
  tab.click("Rooms")
  tab.press("escape")
  expect tab.is_visible("3 moves, right on par.")
  choose_room(tab, "first-steps")
  expect_start(tab)
  play(tab, "R")
  choose_room(tab, "first-steps")
  expect text_of(tab, "#moves") == "1"
  play(tab, "DD")
  tab.click("Build a room")
  tab.back()
  expect_start(tab)
  tab.click("Rooms")
  expect text_of(tab, "#door-first-steps small") == "Par 3 · best 3"
}

test "Play this room opens a finished room at its start" {
  tab = open_quietly("/?build=room")
  tab.click("Play this room")
  play(tab, "UDDDDL")
  expect tab.is_visible("6 moves, right on par.")
  tab.click("Build a room")
  tab.click("Play this room")
  expect_start(tab)
}

test "kept moves that would finish a room don't open it already won" {
  tab = open_quietly("/")
  moves = json.encode(Map.of([levels.all[0].room], room => (room.plan.code(), moves_of("RDD"))))
  tab.store(:session, "pretend-mirror-unfinished", `{"moves":` + moves + `}`)
  tab.reload()
  expect_start(tab)
}

test "a look in at the workshop, or choosing the open room, keeps its moves and its Redo" {
  tab = open_quietly("/")
  play(tab, "R")
  tab.set_storage_full(each(false, true))
  play(tab, "LR")
  tab.press("z")
  tab.click("Build a room")
  tab.back()
  choose_room(tab, "first-steps")
  expect text_of(tab, "#moves") == "2" and tab.is_enabled("Redo")
}

test "a page that's brought back takes up a later load's moves, even if there are as many" {
  (own, later) = each(("LULM", "LULD"), ("LULD", "LULM"), ("LULD", "LULR"))
  (tab, other) = (open_quietly("/?room=lets-pretend"), open_quietly("/?room=lets-pretend"))
  play(tab, own)
  play(other, later)
  expect text_of(tab, "#moves") == "4" and text_of(other, "#moves") == "4"
  twins = drawn_twins(other)
  come_back_from(tab, other)
  expect drawn_twins(tab) == twins
}

test "a room that a later load finished has nothing to undo, even if this one restarted it" {
  (tab, other) = (open_quietly("/"), open_quietly("/"))
  play(tab, "R")
  tab.press("r")
  tab.fire_event(css("html"), "pageshow")
  expect tab.is_enabled("Undo")
  play(other, "RDD")
  come_back_from(tab, other)
  expect text_of(tab, "#moves") == "0" and tab.is_disabled("Undo")
}
