import test_tabs { BrowserTab, css }
import ./helpers { click_and_wait, come_back_after_grand_finale, open_quietly, play }

test "a surprise room can be finished in 7 to 13 moves, one of which is a new mirror" {
  made = room_from(u32(each(0..25)), each(false, true))
  moves = solver.par_routine(made) else panic("it has no finish")
  expect 7 <= moves.size <= 13 and moves.has(:declare)
  expect (made.plan.width, made.plan.height) == (6, 5)
  expect made.plan.squares().count(square => not made.plan.is_clear(square)) == 8
}

test "different seeds give different rooms" {
  expect room_from(1, false).plan != room_from(2, false).plan
}

fn jacks_in_a_hundred_rooms(allows_jacks: Bool) -> List<Int> {
  List.filled_by(100, seed => {
    room_from(u32(seed), allows_jacks).plan.code().bytes.count(letter => letter == 'j')
  })
}

test "no room has a jack until they're allowed, and then about half have one or two" {
  set_time_limit(120s)
  expect jacks_in_a_hundred_rooms(false).max() == 0
  counts = jacks_in_a_hundred_rooms(true)
  expect Set.of(counts) == Set.of([0, 1, 2]) and 40 <= counts.count(jacks => jacks > 0) <= 60
}

// How many jacks each of some surprise rooms has, or each of some jumbled ones.
fn jacks_in_new_rooms(tab: BrowserTab, is_jumbled: Bool, rooms: Int) -> Set<Int> {
  if is_jumbled { tab.click("Build a room") }
  var counts = Set<Int>()
  for _ in 0..rooms {
    if not is_jumbled { tab.click("Rooms") }
    click_and_wait(tab, if is_jumbled { "Jumble" } else { "Surprise me" })
    expect tab.count(css(".floor")) == 30
    counts.add(tab.count(css(".playroom .piece-jack")))
  }

  counts
}

test "surprise rooms and Jumble have no jack until Seeing Double has a best" with test_tabs {
  set_time_limit(120s)
  is_jumbled = each(false, true)
  tab = open_quietly("/")
  come_back_after_grand_finale(tab)
  expect jacks_in_new_rooms(tab, is_jumbled, 20) == Set.of([0])
  tab.visit("/?room=seeing-double")
  play(tab, "RDDDL")
  expect jacks_in_new_rooms(tab, is_jumbled, 40) == Set.of([0, 1, 2])
}

test "neither another room's best nor a score below par lets jacks in" with test_tabs {
  set_time_limit(120s)
  tab = open_quietly("/")
  tab.store(:local, "pretend-mirror-scores", `{"best":{"seeing-double":4,"off-my-mat":7}}`)
  expect jacks_in_new_rooms(tab, true, 20) == Set.of([0])
}
