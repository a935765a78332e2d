import json
import random
import test_tabs { BrowserTab, css, wait }
import ./helpers { choose_room, open_quietly, play, play_to_finish, saved_scores, text_of }

with test_tabs

test "a score is saved by the last move, and by no earlier one" {
  tab = open_quietly("/?room=bump")
  play(tab, "DRR")
  expect saved_scores(tab) is none
  play(tab, "D")
  expect saved_scores(tab) == `{"best":{"bump":4}}`
}

test "the par show saves nothing, whatever is pressed while its twins stand on their mats" {
  tab = open_quietly("/")
  play_to_finish(tab, "RLRLRLRDD")
  tab.click("Watch par")
  wait(3s)
  expect tab.is_visible("Both twins are upright on their own mats!")
  for key in ["up", "m", "z", "y", "r", "h"] { tab.press(key) }
  expect text_of(tab, "#moves") == "3"
  wait(3s)
  expect saved_scores(tab) == `{"best":{"first-steps":9}}`
}

test "a homemade copy of a listed room earns no score" {
  tab = open_quietly("/?plan={levels.all[0].room.plan.code()}&from=home")
  play(tab, "RDD")
  expect tab.is_visible("3 moves, right on par.") and saved_scores(tab) is none
}

test "someone who comes back starts at the first room that they haven't finished" {
  play(open_quietly("/"), "RDD")
  expect text_of(open_quietly("/"), "h2") == "The Long Way Round"
  expect text_of(open_quietly("/?room=attic"), "h2") == "The Long Way Round"
}

test "two tabs that are played at once keep each other's scores" {
  (first, second) = (open_quietly("/?room=first-steps"), open_quietly("/?room=long-way-round"))
  play(first, "RD")
  play(second, "DDUDU")
  play(first, "D")
  play(second, "D")
  expect text_of(open_quietly("/"), "h2") == "Bump!"
}

test "scores that can't be read don't stop the game" {
  tab = open_quietly("/")
  tab.store(:local, "pretend-mirror-scores", "[oops")
  tab.reload()
  play(tab, "RDD")
  expect text_of(tab, ".applause p") == "3 moves, right on par."
}

test "a saved score below par counts as none, and the next finish replaces it" {
  tab = open_quietly("/")
  stored = `{"best":{"first-steps":-4,"long-way-round":5,"bump":4,"wallflower":9}}`
  tab.store(:local, "pretend-mirror-scores", stored)
  tab.visit("/")
  expect text_of(tab, "h2") == "First Steps"
  tab.click("Rooms")
  expect text_of(tab, "#star-total") == "5 of 72 stars"
  expect tab.texts(css(".door small"))[..4]
    == ["Par 3", "Par 6", "Par 4 · best 4", "Par 6 · best 9"]
  tab.click("Close")
  play(tab, "RLRLRLRDD")
  expect text_of(tab, ".applause p") == "9 moves, 6 over par."
  tab.reload()
  tab.click("Rooms")
  expect text_of(tab, "#star-total") == "6 of 72 stars"
  expect tab.texts(css(".door small"))[..4]
    == ["Par 3 · best 9", "Par 6", "Par 4 · best 4", "Par 6 · best 9"]
}

// The list of rooms shows these bests and no others, and this total of stars if one is given.
fn expect_bests(tab: BrowserTab, bests: Map<Text, Int>, stars: Int? = none) {
  tab.click("Rooms")
  expect tab.texts(css(".door small")) == levels.all.map(level => {
    "Par {level.par}" + (bests.get(level.id).map(moves => " · best {moves}") else "")
  })

  if stars is some(total) { expect text_of(tab, "#star-total") == "{total} of 72 stars" }
  tab.press("escape")
}

test "a saved score that isn't a whole number counts as none, and the others stand" {
  tab = open_quietly("/")
  stored = `{"best":{"first-steps":3,"bump":` + each(`"6"`, "-4.5", "null") + `,"wallflower":6}}`
  tab.store(:local, "pretend-mirror-scores", stored)
  tab.visit("/")
  expect text_of(tab, "h2") == "The Long Way Round"
  var bests = Map<Text, Int>()
  bests["first-steps"] = 3
  bests["wallflower"] = 6
  expect_bests(tab, bests, stars: 6)
  play(tab, "UDUDDD")
  tab.reload()
  bests["long-way-round"] = 6
  expect_bests(tab, bests, stars: 9)
  choose_room(tab, "bump")
  play(tab, "DRRD")
  bests["bump"] = 4
  expect_bests(tab, bests, stars: 12)
}

test "if no score can be read, the next finish starts afresh, and sets the old text aside" {
  tab = open_quietly("/")
  stored = each("[oops", "[]", `{"best":7}`, `{"best":{"bump":"6"}}`)
  tab.store(:local, "pretend-mirror-scores", stored)
  tab.reload()
  play(tab, "RDD")
  expect saved_scores(tab) == `{"best":{"first-steps":3}}`
  expect tab.stored(:local, "pretend-mirror-scores.unread") == stored
}

test "whatever is saved, a room shows its score just if that's at or above par" (seed: u32) {
  set_time_limit(120s)
  var rng = random.new(seed), stored = Map<Text, Int>(), real = Map<Text, Int>()
  for level in levels.all {
    over = [-1000, -level.par, -1, 0, 0, 1, 4, 20].get(rng.below(9)) else continue
    stored[level.id] = level.par + over
    if over >= 0 { real[level.id] = level.par + over }
  }

  tab = open_quietly("/")
  tab.store(:local, "pretend-mirror-scores", `{"best":` + json.encode(stored) + `}`)
  tab.visit("/")
  unfinished = levels.all.first_where(level => not real.has(level.id)) else levels.all[0]
  expect text_of(tab, "h2") == unfinished.title

  tab.visit("/?room=first-steps")
  play(tab, "RLRLRLRDD")
  best = min(real.get("first-steps") else 9, 9)
  expect text_of(tab, ".applause p")
    == "9 moves, 6 over par." + if best < 9 { " Your best is {best}." } else { "" }
  stored["first-steps"] = best
  real["first-steps"] = best
  expect saved_scores(tab) == `{"best":` + json.encode(stored) + `}`

  tab.click("Rooms")
  for level in levels.all {
    expect text_of(tab, "#door-{level.id} small")
      == "Par {level.par}" + (real.get(level.id).map(moves => " · best {moves}") else "")
    expect (tab.count(css("#door-{level.id} .earned")) > 0) == real.has(level.id)
  }
}

const not_whole_numbers: List<Text> = [
  `"6"`,
  `"9007199254740993"`,
  `"\ud800"`,
  "30.5",
  "-4.5",
  "1e999",
  "null",
  "true",
  "[30]",
  `{"first-steps":3}`,
  "[".repeat(200) + "]".repeat(200),
]

test "whatever damage other scores have, each sound one stands, before and after a finish" {
  set_time_limit(120s)
  var rng = random.new(u32(each(0..20))), entries = List<Text>(), bests = Map<Text, Int>()
  for level in levels.all {
    // A room may have a damaged score, a sound one, both or neither.
    if rng.below(3) == 0 {
      entries.push("\"{level.id}\":{not_whole_numbers[rng.below(not_whole_numbers.size)]}")
    }

    if rng.below(2) == 0 {
      bests[level.id] = level.par + rng.below(9)
      entries.push("\"{level.id}\":{bests[level.id]}{["", "", ".0", "e0"][rng.below(4)]}")
    }
  }

  tab = open_quietly("/?room=bump")
  tab.store(:local, "pretend-mirror-scores", `{"best":{` + entries.join(",") + `}}`)
  if rng.below(2) == 0 { tab.reload() }
  expect_bests(tab, bests)
  play(tab, "DRRD")
  bests["bump"] = 4
  expect_bests(tab, bests)
  tab.reload()
  expect_bests(tab, bests)
}
