import test_tabs
import ./helpers {
  carrying_on, choose_room, click_and_wait, drawn_twins, open_quietly, open_workshop_with, play,
  play_to_finish, put, saved_scores, text_of,
}

with test_tabs

const first_steps = "t...p-N...A-.....-dn.ak"

test "a half-played room outlasts a reload, and its moves can still be undone" {
  tab = open_quietly("/?room=lets-pretend")
  play(tab, "LULM")
  tab.reload()
  expect drawn_twins(tab) == "3,1 feet / 3,2 back" and text_of(tab, "#moves") == "4"
  expect tab.is_visible("Nora up, Aron down")
  tab.click("Undo")
  expect tab.is_visible("Nora up, Aron up") and text_of(tab, "#moves") == "3"
}

test "a slip of Back loses no moves" {
  tab = open_quietly("/")
  play_to_finish(tab, "RDD")
  tab.click("Next room")
  play(tab, "DD")
  tab.back()
  tab.forward()
  expect drawn_twins(tab) == "2,4 back / 4,4 back" and text_of(tab, "#moves") == "2"
}

test "the room that the page opens on is taken up again too, and scored for all of its moves" {
  tab = open_quietly("/")
  play(tab, "RLRLRLRD")
  tab.visit("/")
  play(tab, "D")
  expect saved_scores(tab) == `{"best":{"first-steps":9}}`
}

test "a room that was restarted stays so" {
  tab = open_quietly("/")
  play(tab, "RD")
  tab.click("Restart")
  tab.reload()
  expect text_of(tab, "#moves") == "0"
}

test "two tabs in one room each keep their own moves" {
  (first, second) = (open_quietly("/"), open_quietly("/"))
  play(first, "R")
  play(second, "D")
  first.reload()
  second.reload()
  expect drawn_twins(first) == "2,2 hands / 4,2 hands"
  expect drawn_twins(second) == "1,3 hands / 5,3 hands"
}

test "kept moves that the rules refuse, or that can't be read, are left out" {
  (moves, twins, count) = each(
    (`["declare",{"tumble":"up"},{"tumble":"right"}]`, "2,2 hands / 4,2 hands", "1"),
    (`["leap"]`, "1,2 feet / 5,2 feet", "0"),
  )
  tab = open_quietly("/")
  tab.store(
    :session,
    "pretend-mirror-unfinished",
    `{"moves":{"` + first_steps + `":` + moves + `}}`,
  )
  tab.reload()
  expect drawn_twins(tab) == twins and text_of(tab, "#moves") == count
}

test "a browser that can't save says so when a score is at stake, and not at every move" {
  tab = open_quietly("/")
  tab.set_storage_full(true)
  play(tab, "RD")
  expect text_of(tab, "#moves") == "2" and not tab.screen().contains("couldn't be saved")
  play(tab, "D")
  expect tab.screen().contains("couldn't be saved")
}

test "a game waits during a visit to the workshop, where its keys do nothing" {
  tab = open_quietly("/")
  play(tab, "R")
  tab.click("Build a room")
  play(tab, "DD")
  tab.back()
  expect drawn_twins(tab) == "2,2 hands / 4,2 hands" and text_of(tab, "#moves") == "1"
}

test "a kept place that was restarted still doesn't share a listed room's moves" {
  tab = open_workshop_with("tb..p-N...A-.....-dn.ak")
  click_and_wait(tab, "Play this room")
  play(tab, "R")
  tab.click("Build a room")
  put(tab, "Bare floor", 2, 1)
  click_and_wait(tab, "Play this room")
  expect text_of(tab, ".commentary") == carrying_on and text_of(tab, "#moves") == "1"
  tab.click("Restart")
  choose_room(tab, "first-steps")
  play(tab, "D")
  tab.back()
  expect text_of(tab, "h2, #moves") == "Homemade | 0"
  play(tab, "RD")
  tab.forward()
  expect text_of(tab, "h2, #moves") == "First Steps | 1" and drawn_twins(tab).starts_with("1,3 ")
}

test "a homemade room has the moves that were carried to it, or else those of its plan" {
  (carried, moves, nora) = each(
    (`"carried":{"` + first_steps + `":[{"tumble":"right"},{"tumble":"down"}]},`, "2", "2,3 "),
    ("", "1", "1,3 "),
  )
  tab = open_quietly("/")
  kept = `{"moves":{"` + first_steps + `":[{"tumble":"down"}]},` + carried + `"finishes":2}`
  tab.store(:session, "pretend-mirror-unfinished", kept)
  tab.reload()
  expect text_of(tab, "h2, #moves") == "First Steps | 1" and drawn_twins(tab).starts_with("1,3 ")
  tab.visit("/?plan={first_steps}&from=home")
  expect text_of(tab, "#moves") == moves and drawn_twins(tab).starts_with(nora)
}
