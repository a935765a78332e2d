import test_tabs { css }
import ./helpers { drawn_twins, open_quietly, play, text_of }

with test_tabs

test "finishing on par earns three stars, and leads to the next room" {
  tab = open_quietly("/")
  play(tab, "RDD")
  expect text_of(tab, ".applause p") == "3 moves, right on par."
  expect tab.count(css(".applause .earned")) == 3 and tab.is_focused("Next room")
  tab.press("enter")
  expect text_of(tab, "h2") == "The Long Way Round" and text_of(tab, "#moves") == "0"
  expect tab.count(css(".applause")) == 0
}

test "twins who reach their mats on their backs haven't finished" {
  tab = open_quietly("/?room=long-way-round")
  play(tab, "DD")
  expect drawn_twins(tab) == "1,3 back / 3,3 back" and tab.count(css(".applause")) == 0
  play(tab, "UDUD")
  expect tab.count(css(".applause")) == 1
}

test "no move is taken after the finish" {
  tab = open_quietly("/")
  play(tab, "RDDUM")
  expect drawn_twins(tab) == "1,3 feet / 3,3 feet" and text_of(tab, "#moves") == "3"
}

test "a worse finish earns fewer stars, and keeps the best" {
  tab = open_quietly("/")
  play(tab, "RDD")
  tab.reload()
  play(tab, "RLRLRLRDD")
  expect text_of(tab, ".applause p") == "9 moves, 6 over par. Your best is 3."
  expect tab.count(css(".applause .earned")) == 1
}

test "one move makes the difference between two stars and one" {
  (moves, stars, cheer) = each(("RMRMRMDDD", 2, "Bravo!"), ("RMDDDRRDDD", 1, "Ta-da!"))
  tab = open_quietly("/?room=wallflower")
  play(tab, moves)
  expect tab.count(css(".applause .earned")) == stars and text_of(tab, ".applause h3") == cheer
  tab.click("Rooms")
  expect tab.count(css("#door-wallflower .earned")) == stars
}

test "someone who comes back starts at the first room that they haven't finished" {
  play(open_quietly("/"), "RDD")
  expect text_of(open_quietly("/"), "h2") == "The Long Way Round"
  expect text_of(open_quietly("/?room=attic"), "h2") == "The Long Way Round"
}

test "two tabs that are played at once keep each other's scores" {
  (first, second) = (open_quietly("/?room=first-steps"), open_quietly("/?room=long-way-round"))
  play(first, "RD")
  play(second, "DDUDU")
  play(first, "D")
  play(second, "D")
  expect text_of(open_quietly("/"), "h2") == "Bump!"
}

test "scores that can't be read don't stop the game" {
  tab = open_quietly("/")
  tab.store(:local, "pretend-mirror-scores", "[oops")
  tab.reload()
  play(tab, "RDD")
  expect text_of(tab, ".applause p") == "3 moves, right on par."
}
