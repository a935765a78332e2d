import test_tabs { css }
import ./helpers { open_quietly, play, play_to_finish, text_of }

with test_tabs

test "the list of rooms shows each par, best and star" {
  tab = open_quietly("/")
  play_to_finish(tab, "RLRLRLRDD")
  tab.click("Next room")
  play(tab, "DDUDUD")
  tab.click("Rooms")
  expect tab.count(css(".door")) == 24 and text_of(tab, "#star-total") == "4 of 72 stars"
  expect tab.texts(css(".door small"))[..3] == ["Par 3 · best 9", "Par 6 · best 6", "Par 4"]
  expect tab.count(css("#door-first-steps .earned")) == 1
  expect tab.count(css("#door-long-way-round[aria-current] .earned")) == 3
}

test "choosing a room opens it, and Back returns to the one before" {
  tab = open_quietly("/")
  tab.click("Rooms")
  tab.click(css("#door-drum-roll"))
  expect tab.count(css("dialog")) == 0 and text_of(tab, "h2") == "Drum Roll"
  expect text_of(tab, ".heading hgroup p") == "New mirrors · Room 9"
  tab.back()
  expect text_of(tab, "h2") == "First Steps"
}

test "the last room ends by offering the list" {
  tab = open_quietly("/?room=curtain-call")
  play_to_finish(tab, "LMULLMDRUUMUURDDRD")
  tab.click("Choose a room")
  expect text_of(tab, "#door-curtain-call small") == "Par 18 · best 18"
}
