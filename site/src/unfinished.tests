import test_tabs { css }
import ./helpers {
  choose_room, come_back_from, drawn_twins, open_quietly, play, saved_scores, text_of,
}

with test_tabs

test "the room that the page opens on is taken up again too, and scored for all of its moves" {
  tab = open_quietly("/")
  play(tab, "RLRLRLRD")
  tab.visit("/")
  play(tab, "D")
  expect saved_scores(tab) == `{"best":{"first-steps":9}}`
}

test "a room that was restarted stays so" {
  tab = open_quietly("/")
  play(tab, "RD")
  tab.click("Restart")
  tab.reload()
  expect text_of(tab, "#moves") == "0"
}

test "a look in at the workshop, or choosing the open room, keeps its moves and its Redo" {
  tab = open_quietly("/")
  play(tab, "R")
  tab.set_storage_full(each(false, true))
  play(tab, "LR")
  tab.press("z")
  tab.click("Build a room")
  tab.back()
  choose_room(tab, "first-steps")
  expect text_of(tab, "#moves") == "2" and tab.is_enabled("Redo")
}

test "a page that's brought back takes up a later load's moves, even if there are as many" {
  (own, later) = each(("LULM", "LULD"), ("LULD", "LULM"), ("LULD", "LULR"))
  (tab, other) = (open_quietly("/?room=lets-pretend"), open_quietly("/?room=lets-pretend"))
  play(tab, own)
  play(other, later)
  expect text_of(tab, "#moves") == "4" and text_of(other, "#moves") == "4"
  twins = drawn_twins(other)
  come_back_from(tab, other)
  expect drawn_twins(tab) == twins
}

test "a room that a later load finished has nothing to undo, even if this one restarted it" {
  (tab, other) = (open_quietly("/"), open_quietly("/"))
  play(tab, "R")
  tab.press("r")
  tab.fire_event(css("html"), "pageshow")
  expect tab.is_enabled("Undo")
  play(other, "RDD")
  come_back_from(tab, other)
  expect text_of(tab, "#moves") == "0" and tab.is_disabled("Undo")
}

test "two tabs in one room each keep their own moves" {
  (first, second) = (open_quietly("/"), open_quietly("/"))
  play(first, "R")
  play(second, "D")
  first.reload()
  second.reload()
  expect drawn_twins(first) == "2,2 hands / 4,2 hands"
  expect drawn_twins(second) == "1,3 hands / 5,3 hands"
}

test "kept moves that the rules refuse, or that can't be read, are left out" {
  (moves, twins, count) = each(
    (`["declare",{"tumble":"up"},{"tumble":"right"}]`, "2,2 hands / 4,2 hands", "1"),
    (`["leap"]`, "1,2 feet / 5,2 feet", "0"),
  )
  tab = open_quietly("/")
  tab.store(
    :session,
    "pretend-mirror-unfinished",
    `{"moves":{"t...p-N...A-.....-dn.ak":` + moves + `}}`,
  )
  tab.reload()
  expect drawn_twins(tab) == twins and text_of(tab, "#moves") == count
}

test "a browser that can't save says so when a score is at stake, and not at every move" {
  tab = open_quietly("/")
  tab.set_storage_full(true)
  play(tab, "RD")
  expect text_of(tab, "#moves") == "2" and not tab.screen().contains("couldn't be saved")
  play(tab, "D")
  expect tab.screen().contains("couldn't be saved")
}
