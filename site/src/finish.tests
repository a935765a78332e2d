import test_tabs { css }
import ./helpers { drawn_twins, open_quietly, play, play_to_finish, text_of }

with test_tabs

test "finishing on par earns three stars, and leads to the next room" {
  tab = open_quietly("/")
  play_to_finish(tab, "RDD")
  expect text_of(tab, ".applause p") == "3 moves, right on par."
  expect tab.count(css(".applause .earned")) == 3 and tab.is_focused("Next room")
  tab.press("enter")
  expect text_of(tab, "h2") == "The Long Way Round" and text_of(tab, "#moves") == "0"
  expect tab.count(css(".applause")) == 0
}

test "twins who reach their mats on their backs haven't finished" {
  tab = open_quietly("/?room=long-way-round")
  play(tab, "DD")
  expect drawn_twins(tab) == "2,4 back / 4,4 back" and tab.count(css(".applause")) == 0
  play(tab, "UDUD")
  expect tab.count(css(".applause")) == 1
}

test "no move is taken after the finish" {
  tab = open_quietly("/")
  play(tab, "RDDUM")
  expect drawn_twins(tab) == "2,4 feet / 4,4 feet" and text_of(tab, "#moves") == "3"
}

test "a worse finish earns fewer stars, and keeps the best" {
  tab = open_quietly("/")
  play(tab, "RDD")
  tab.reload()
  play(tab, "RLRLRLRDD")
  expect text_of(tab, ".applause p") == "9 moves, 6 over par. Your best is 3."
  expect tab.count(css(".applause .earned")) == 1
}

test "one move makes the difference between two stars and one" {
  (moves, stars, cheer) = each(("RMRMRMDDD", 2, "Bravo!"), ("RMDDDRRDDD", 1, "Ta-da!"))
  tab = open_quietly("/?room=wallflower")
  play(tab, moves)
  expect tab.count(css(".applause .earned")) == stars and text_of(tab, ".applause h3") == cheer
  tab.click("Rooms")
  expect tab.count(css("#door-wallflower .earned")) == stars
}
