import test_tabs { wait }
import ./helpers { drawn_twins, open_quietly, play_to_finish, text_of }

with test_tabs

test "the par routine is shown without touching the player's own routine or score" {
  tab = open_quietly("/")
  play_to_finish(tab, "RLRLRLRDD")
  tab.click("Watch par")
  expect drawn_twins(tab) == "1,2 feet / 5,2 feet"
  wait(1s)
  for key in ["up", "z", "r", "h"] { tab.press(key) }
  expect drawn_twins(tab) == "2,2 hands / 4,2 hands" and text_of(tab, "#moves") == "1"
  wait(2s)
  expect drawn_twins(tab) == "2,4 feet / 4,4 feet" and text_of(tab, "#moves") == "3"
  wait(2s)
  expect text_of(tab, ".applause p") == "9 moves, 6 over par."
}

test "the show stops when it's told to, or when the room changes" {
  tab = open_quietly("/")
  play_to_finish(tab, "RDD")
  tab.click("Next room")
  play_to_finish(tab, "DDUDUD")
  tab.click("Watch par")
  tab.click("Stop watching")
  wait(1s)
  expect text_of(tab, "#moves") == "6"
  tab.click("Watch par")
  tab.back()
  wait(2s)
  expect text_of(tab, "h2") == "First Steps" and drawn_twins(tab) == "1,2 feet / 5,2 feet"
}
