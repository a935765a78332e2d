import json
import test_tabs { css, wait }
import ./helpers {
  choose_room, click_here, come_back_after_grand_finale, drawn_twins, expect_start, moves_of,
  open_quietly, play, play_to_finish, saved_scores, text_of,
}
import ./levels

with test_tabs

test "finishing on par earns three stars, and leads to the next room" {
  tab = open_quietly("/")
  play_to_finish(tab, "RDD")
  expect text_of(tab, ".applause p") == "3 moves, right on par."
  expect tab.count(css(".applause .earned")) == 3 and tab.is_focused("Next room")
  tab.press("enter")
  expect text_of(tab, "h2") == "The Long Way Round" and text_of(tab, "#moves") == "0"
  expect tab.count(css(".applause")) == 0
}

test "twins who reach their mats on their backs haven't finished" {
  tab = open_quietly("/?room=long-way-round")
  play(tab, "DD")
  expect drawn_twins(tab) == "2,4 back / 4,4 back" and tab.count(css(".applause")) == 0
  play(tab, "UDUD")
  expect tab.count(css(".applause")) == 1
}

test "a finished room opens at its start from Rooms or by Back, and its best stands" {
  tab = open_quietly("/")
  play(tab, "RDD")
  tab.click("Rooms")
  tab.press("escape")
  expect tab.is_visible("3 moves, right on par.")
  choose_room(tab, "first-steps")
  expect_start(tab)
  play(tab, "R")
  choose_room(tab, "first-steps")
  expect text_of(tab, "#moves") == "1"
  play(tab, "DD")
  tab.click("Build a room")
  tab.back()
  expect_start(tab)
  tab.click("Rooms")
  expect text_of(tab, "#door-first-steps small") == "Par 3 · best 3"
}

test "Play this room opens a finished room at its start" {
  tab = open_quietly("/?build=room")
  tab.click("Play this room")
  play(tab, "UDDDDL")
  expect tab.is_visible("6 moves, right on par.")
  tab.click("Build a room")
  tab.click("Play this room")
  expect_start(tab)
}

test "kept moves that would finish a room don't open it already won" {
  tab = open_quietly("/")
  moves = json.encode(Map.of([levels.all[0].room], room => (room.plan.code(), moves_of("RDD"))))
  tab.store(:session, "pretend-mirror-unfinished", `{"moves":` + moves + `}`)
  tab.reload()
  expect_start(tab)
}

test "no move is taken after the finish" {
  tab = open_quietly("/")
  play(tab, "RDDUM")
  expect drawn_twins(tab) == "2,4 feet / 4,4 feet" and text_of(tab, "#moves") == "3"
}

test "a worse finish earns fewer stars, and keeps the best" {
  tab = open_quietly("/")
  play(tab, "RDD")
  tab.reload()
  play(tab, "RLRLRLRDD")
  expect text_of(tab, ".applause p") == "9 moves, 6 over par. Your best is 3."
  expect tab.count(css(".applause .earned")) == 1
}

test "one move makes the difference between two stars and one" {
  (moves, stars, cheer) = each(("RMRMRMDDD", 2, "Bravo!"), ("RMDDDRRDDD", 1, "Ta-da!"))
  tab = open_quietly("/?room=wallflower")
  play(tab, moves)
  expect tab.count(css(".applause .earned")) == stars and text_of(tab, ".applause h3") == cheer
  tab.click("Rooms")
  expect tab.count(css("#door-wallflower .earned")) == stars
}

test "someone who comes back starts at the first room that they haven't finished" {
  play(open_quietly("/"), "RDD")
  expect text_of(open_quietly("/"), "h2") == "The Long Way Round"
  expect text_of(open_quietly("/?room=attic"), "h2") == "The Long Way Round"
}

test "the encore follows Grand Finale" {
  tab = open_quietly("/")
  come_back_after_grand_finale(tab)
  expect text_of(tab, ".heading hgroup > *") == "Encore · Room 19 | Seeing Double"
  tab.click("Rooms")
  expect text_of(tab, "#star-total") == "54 of 72 stars"
  expect text_of(tab, "dialog h3") == "Warm-up | New mirrors | Showtime | Encore"
  tab.click(css("#door-grand-finale"))
  play_to_finish(tab, "DDLLMDLDDLMLDLMULUUMRU")
  tab.click("Next room")
  expect text_of(tab, "h2") == "Seeing Double"
  play(tab, "RDDDL")
  tab.click("Rooms")
  expect text_of(tab, "#star-total") == "57 of 72 stars"
}

test "each room of the encore can be finished on par" {
  (id, heading, moves) = each(
    ("seeing-double", "Room 19 | Seeing Double", "RDDDL"),
    ("off-my-mat", "Room 20 | Off My Mat!", "DRMDLLU"),
    ("scoot-over", "Room 21 | Scoot Over", "DLUMURR"),
    ("doorstop", "Room 22 | Doorstop", "DDLUMRRUL"),
    ("pair-of-jacks", "Room 23 | A Pair of Jacks", "LUUMLDRRULMD"),
    ("curtain-call", "Room 24 | Curtain Call", "LMULLMDRUUMUURDDRD"),
  )
  tab = open_quietly("/?room={id}")
  expect text_of(tab, ".heading hgroup > *") == "Encore · {heading}"
  play(tab, moves)
  expect text_of(tab, ".applause p") == "{moves.size} moves, right on par."
}

test "two tabs that are played at once keep each other's scores" {
  (first, second) = (open_quietly("/?room=first-steps"), open_quietly("/?room=long-way-round"))
  play(first, "RD")
  play(second, "DDUDU")
  play(first, "D")
  play(second, "D")
  expect text_of(open_quietly("/"), "h2") == "Bump!"
}

test "scores that can't be read don't stop the game" {
  tab = open_quietly("/")
  tab.store(:local, "pretend-mirror-scores", "[oops")
  tab.reload()
  play(tab, "RDD")
  expect text_of(tab, ".applause p") == "3 moves, right on par."
}

test "one click too many doesn't take back a finish, whether a move or Redo made it" {
  tab = open_quietly("/?room=the-fort")
  tab.resize(1280, 800)
  play(tab, "UURMRDLMUMLUU")
  tab.hover(css(".pad .way-left"))
  click_here(tab)
  wait(150ms)
  click_here(tab)
  wait(1s)
  expect text_of(tab, "#moves") == "14" and tab.is_visible("14 moves, right on par.")
  expect tab.is_focused("Next room")
  tab.click("Undo")
  expect text_of(tab, "#moves") == "13"
  tab.click("Redo")
  wait(150ms)
  tab.click("Restart")
  wait(1s)
  expect text_of(tab, "#moves") == "14" and tab.is_visible("14 moves, right on par.")
}

test "one Enter too many doesn't open the next room" {
  tab = open_quietly("/")
  play(tab, "RD")
  tab.press_in(css(".pad .way-down"), "enter")
  expect saved_scores(tab) == `{"best":{"first-steps":3}}`
  wait(150ms)
  tab.press("enter")
  wait(1s)
  expect text_of(tab, "h2") == "First Steps" and tab.is_visible("3 moves, right on par.")
  tab.press("enter")
  expect text_of(tab, "h2") == "The Long Way Round"
}

test "Z takes back a finish at once, and the tools then work at once" {
  tab = open_quietly("/")
  play(tab, "RDD")
  tab.press("z")
  expect text_of(tab, "#moves") == "2" and saved_scores(tab) == `{"best":{"first-steps":3}}`
  tab.click("Restart")
  expect text_of(tab, "#moves") == "0"
}
