import json
import random
import test_tabs { BrowserTab }
import ./helpers {
  carrying_on, choose_room, click_and_wait, drawn_squares, drawn_twins, expect_start, first_words,
  open_quietly, open_workshop_with, play, play_to_finish, put, room_of, saved_scores, text_of,
}
import ./model { Floor, Scene }
import ./position { all_moves }

with test_tabs

// This begins in a room, and ends in the workshop.
fn go_and_put(tab: BrowserTab, label: Str, column: Int, row: Int) {
  tab.click("Build a room")
  put(tab, label, column, row)
}

// Tries out a room with a sofa, and leaves it half-played at the place that most tests here keep.
fn open_at_the_place() -> BrowserTab {
  tab = open_quietly("/")
  go_and_put(tab, "Sofa", 4, 3)
  click_and_wait(tab, "Play this room")
  expect text_of(tab, "#moves, #par") == "0 | 6"
  play(tab, "DDM")
  expect_the_place(tab)
  tab
}

fn expect_the_place(tab: BrowserTab) {
  expect text_of(tab, "#moves") == "3" and drawn_twins(tab) == "2,4 back / 4,2 feet"
  expect tab.is_visible("Nora up, Aron left") and tab.is_visible("Nora down, Aron right")
}

fn carry_on(tab: BrowserTab) {
  click_and_wait(tab, "Play this room")
  expect text_of(tab, ".commentary") == carrying_on
}

test "a place is kept when a mat moves, with the changed room's par, hints and finish" {
  tab = open_at_the_place()
  go_and_put(tab, "Aron's mat", 4, 1)
  carry_on(tab)
  expect_the_place(tab)
  expect text_of(tab, "#par") == "7"
  tab.click("Hint")
  expect text_of(tab, ".commentary").ends_with("From here you can finish in 4 moves.")
  play(tab, "UDLD")
  expect text_of(tab, ".applause p") == "7 moves, right on par." and saved_scores(tab) is none
}

test "a kept place lasts through a reload, and has Undo, Redo and Restart" {
  tab = open_at_the_place()
  go_and_put(tab, "Aron's mat", 4, 1)
  carry_on(tab)
  if each(true, false) {
    tab.reload()
    expect text_of(tab, ".commentary") == first_words
  }

  expect_the_place(tab)
  tab.click("Undo")
  expect text_of(tab, "#moves") == "2" and tab.is_visible("Nora left, Aron right")
  expect text_of(tab, ".declare strong") == "Declare mirror!"
  tab.click("Redo")
  expect_the_place(tab)
  tab.click("Restart")
  expect text_of(tab, "#moves") == "0" and drawn_twins(tab) == "2,2 feet / 4,2 feet"
  tab.reload()
  expect_start(tab)
}

test "a kept place has the changed room's pretend jacks" {
  tab = open_at_the_place()
  go_and_put(tab, "Jack-in-the-box", 1, 4)
  carry_on(tab)
  expect_the_place(tab)
  expect text_of(tab, "#par") == "9" and drawn_squares(tab, ".pretend-jack") == [(4, 1)]
  tab.click("Hint")
  expect text_of(tab, ".commentary").ends_with("From here you can finish in 11 moves.")
  tab.click("Undo")
  expect drawn_squares(tab, ".pretend-jack") == [(5, 4)]
  expect drawn_squares(tab, ".jack-outline") == [(4, 1)]
}

test "a place is kept across several changes and a reload, and then kept again" {
  tab = open_at_the_place()
  go_and_put(tab, "Bookshelf", 1, 2)
  tab.click("Deeper")
  tab.reload()
  carry_on(tab)
  expect_the_place(tab)
  expect text_of(tab, "#par") == "7"
  play(tab, "U")
  go_and_put(tab, "Toy chest", 3, 5)
  carry_on(tab)
  expect text_of(tab, "#moves") == "4" and drawn_twins(tab) == "2,3 feet / 3,2 hands"
  play(tab, "DDRRRML")
  expect text_of(tab, ".applause p") == "11 moves, 4 over par."
}

test "a place is kept across a visit to another room, and isn't in the link" {
  tab = open_at_the_place()
  choose_room(tab, "first-steps")
  play(tab, "R")
  go_and_put(tab, "Aron's mat", 4, 1)
  carry_on(tab)
  expect_the_place(tab)
  tab.click("Share")
  (_, query) = (tab.copied() else "").cut('?')
  expect query == "plan=t..ap-.N.A.-..ds.-.....-n....&from=home"
  expect_start(open_quietly("/?{query else ""}"))
  choose_room(tab, "first-steps")
  expect text_of(tab, "#moves") == "1" and drawn_twins(tab) == "2,2 hands / 4,2 hands"
}

test "no place is kept from a try that was left at its start or finished, or after Jumble" {
  tab = open_at_the_place()
  tab.click("Restart")
  go_and_put(tab, "Aron's mat", 4, 1)
  click_and_wait(tab, "Play this room")
  expect_start(tab)
  play_to_finish(tab, "UDDDMLD")
  expect text_of(tab, ".applause p") == "7 moves, right on par."
  go_and_put(tab, "Bookshelf", 3, 1)
  click_and_wait(tab, "Play this room")
  expect_start(tab)
  play(tab, "D")
  for label in ["Build a room", "Jumble", "Play this room"] { tab.click(label) }
  expect_start(tab)
}

// A jumbled room seldom has a way to the place anyway, so this undoes it, and makes a harmless
// change.
test "no place is kept after Jumble in any tab, but a later try's is" {
  tab = open_at_the_place()
  jumbler = if each(true, false) { tab } else { open_quietly("/") }
  for label in ["Build a room", "Jumble", "Undo"] { jumbler.click(label) }
  tab.reload()
  go_and_put(tab, "Aron's mat", 4, 1)
  click_and_wait(tab, "Play this room")
  expect_start(tab)
  play(tab, "DDM")
  go_and_put(tab, "Bookshelf", 3, 1)
  carry_on(tab)
  expect_the_place(tab)
}

test "a changed room that's itself half-played opens where it was left" {
  tab = open_at_the_place()
  go_and_put(tab, "Bookshelf", 3, 1)
  carry_on(tab)
  expect_the_place(tab)
  play(tab, "U")
  tab.click("Build a room")
  tab.click("Undo")
  click_and_wait(tab, "Play this room")
  expect_the_place(tab)
  expect text_of(tab, ".commentary") == first_words
  tab.click("Build a room")
  tab.click("Redo")
  click_and_wait(tab, "Play this room")
  expect text_of(tab, "#moves") == "4" and text_of(tab, ".commentary") == first_words
}

test "a change that leaves the twins no way to be where they were starts the room afresh" {
  tab = open_at_the_place()
  (label, column, row) = each(("Toy chest", 2, 4), ("Toy chest", 2, 3), ("Bare floor", 4, 3))
  go_and_put(tab, label, column, row)
  click_and_wait(tab, "Play this room")
  expect_start(tab)

  // The room that was tried still waits.
  tab.click("Build a room")
  tab.click("Undo")
  click_and_wait(tab, "Play this room")
  expect_the_place(tab)
}

test "a toy in the twins' path keeps the place by a detour, which Undo takes back" {
  tab = open_quietly("/?build=room")
  click_and_wait(tab, "Play this room")
  play(tab, "LDD")
  go_and_put(tab, "Sofa", 1, 2)
  carry_on(tab)
  tab.reload()
  expect text_of(tab, "#moves") == "3" and drawn_twins(tab) == "1,4 feet / 5,4 feet"
  for twins in ["1,3 back / 5,3 back", "2,3 hands / 4,3 hands", "2,2 feet / 4,2 feet"] {
    tab.click("Undo")
    expect drawn_twins(tab) == twins
  }

  expect text_of(tab, "#moves") == "0" and tab.is_disabled("Undo")
}

test "so does a toy in just one twin's path" {
  tab = open_workshop_with("N.....A-.......-.......-n.....a")
  click_and_wait(tab, "Play this room")
  play(tab, "RDL")
  go_and_put(tab, "Sofa", 2, 1)
  carry_on(tab)
  expect text_of(tab, "#moves") == "3" and drawn_twins(tab) == "1,2 feet / 7,2 feet"
  for twins in ["2,2 back / 6,2 back", "1,2 hands / 7,2 hands"] {
    tab.click("Undo")
    expect drawn_twins(tab) == twins
  }
}

test "a link carries no place over, but Play this room then does, though its room is open" {
  tab = open_at_the_place()
  tab.visit("/?plan=t..ap-.N.A.-..ds.-.....-n....&from=home")
  expect_start(tab)
  go_and_put(tab, "Aron's mat", 4, 1)
  carry_on(tab)
  expect_the_place(tab)
}

test "a place stays in its own tab, whichever tab changes the room" {
  (tab, other) = (open_at_the_place(), open_quietly("/"))
  go_and_put(other, "Aron's mat", 4, 1)
  other.click("Play this room")
  expect_start(other)
  play(other, "U")
  tab.click("Build a room")
  carry_on(tab)
  expect_the_place(tab)
  other.reload()
  expect text_of(other, "#moves") == "1"
}

test "a listed or surprise room with the same plan doesn't get a kept place" {
  tab = open_quietly("/?build=room")
  tab.store(:local, "pretend-mirror-draft", `"....p-.hN.A-.ss.a-....n-kd..t"`)
  click_and_wait(tab, "Play this room")
  play(tab, "U")
  go_and_put(tab, "Bare floor", 5, 5)
  carry_on(tab)
  tab.visit("/?plan=....p-.hN.A-.ss.a-....n-kd...&from=surprise")
  expect text_of(tab, "h2") == "Surprise!"
  expect_start(tab)

  tab.store(:local, "pretend-mirror-draft", `"tb..p-N...A-.....-dn.ak"`)
  tab.click("Build a room")
  click_and_wait(tab, "Play this room")
  play(tab, "R")
  go_and_put(tab, "Bare floor", 2, 1)
  carry_on(tab)
  play(tab, "D")
  choose_room(tab, "first-steps")
  expect_start(tab)
  play(tab, "D")
  tab.back()
  expect text_of(tab, "h2") == "Homemade" and drawn_twins(tab) == "2,3 back / 4,3 back"
  play(tab, "D")
  expect text_of(tab, ".applause p") == "3 moves, right on par." and saved_scores(tab) is none
}

test "keeping a place changes nothing that the workshop has saved" {
  tab = open_at_the_place()
  go_and_put(tab, "Aron's mat", 4, 1)
  keys = ["pretend-mirror-draft", "pretend-mirror-draft-history"]
  before = keys.map(name => tab.stored(:local, name))
  carry_on(tab)
  expect keys.map(name => tab.stored(:local, name)) == before and before.all(it => it is not none)
}

test "a place is kept in a browser that can't save" {
  tab = open_quietly("/")
  tab.set_storage_full(true)
  go_and_put(tab, "Sofa", 4, 3)
  click_and_wait(tab, "Play this room")
  play(tab, "DDM")
  go_and_put(tab, "Aron's mat", 4, 1)
  carry_on(tab)
  expect_the_place(tab)
}

test "a try that can't be read has no place to keep" {
  tab = open_at_the_place()
  tab.store(:session, "pretend-mirror-try", each("[oops", `{"code":"N.A"}`))
  tab.reload()
  go_and_put(tab, "Aron's mat", 4, 1)
  click_and_wait(tab, "Play this room")
  expect_start(tab)
}

test "a place a thousand moves into the largest room with a jack is kept by a detour" {
  set_time_limit(120s)
  code = "n......-s......-.......-..N.A..-.......-...j...-......a"
  var wander = Routine(room_of(code)), rng = random.new(1)
  while wander.moves.size < 1000 { _ = wander.perform(all_moves[rng.below(all_moves.size)]) }

  tab = open_quietly("/?build=room")
  tab.store(:local, "pretend-mirror-draft", json.encode(code))
  moves = json.encode(Map.of([code], it => (it, wander.moves)))
  tab.store(:session, "pretend-mirror-unfinished", `{"moves":` + moves + `}`)
  tab.reload()
  click_and_wait(tab, "Play this room")
  expect text_of(tab, "#moves") == "1000"
  twins = drawn_twins(tab)
  go_and_put(tab, "Sofa", 3, 3)
  carry_on(tab)
  expect text_of(tab, "#moves") == "1000" and drawn_twins(tab) == twins
}

// How a room was left, in the model.
data Left { scene: Scene, moves: Int }

// Each of its methods takes a step on the page, and the same step in the model.
data Bench {
  tab: BrowserTab,
  code: Text = "t...p-.N.A.-..d..-.....-n...a",
  tried: Text? = none,
  half_played: Map<Text, Left> = Map(),
  places_kept: Int = 0,
}

fn Bench.expect_room(self, left: Left) {
  expect drawn_twins(@tab) == model.twins_in(left.scene)
  expect text_of(@tab, "#moves") == "{left.moves}"
  expect drawn_squares(@tab, ".pretend-jack") == Floor(@code).pretend_jacks(left.scene.mirror)
}

fn Bench.change_room(edit self, edit rng: random.Rng) {
  match rng.below(10) {
    0 => {
      @tab.click("Jumble")
      @tried = none
    }
    1 | 2 => if @tab.is_enabled("Undo") { @tab.click("Undo") }
    else => go_and_put(
      @tab,
      ["Sofa", "Jack-in-the-box", "Aron's mat"][rng.below(3)],
      1 + rng.below(5),
      1 + rng.below(5),
    )
  }

  // A room that can't be played is put back as it was.
  while @tab.is_disabled("Play this room") { @tab.click("Undo") }
  if @tab.stored(:local, "pretend-mirror-draft") is some(saved) { @code = saved.replace("\"", "") }
}

fn Bench.try_room(edit self, edit rng: random.Rng) {
  floor = Floor(@code)
  var left = @half_played.get(@code) else Left { scene: floor.start(), moves: 0 }
  var is_kept = false
  if left.moves == 0 and @tried is some(tried) and @half_played.get(tried) is some(last) {
    is_kept = floor.scenes_after(last.moves).has(last.scene)
    if is_kept { left = last }
  }

  click_and_wait(@tab, "Play this room")
  expect (text_of(@tab, ".commentary") == carrying_on) == is_kept
  if is_kept { @places_kept += 1 }
  if rng.below(3) == 0 { @tab.reload() }
  @expect_room(left)
  for _ in 0..rng.below(4) {
    move = model.moves[rng.below(model.moves.size)]
    next = floor.after(left.scene, move)
    if next == left.scene or floor.is_won(next) { continue }
    play(@tab, move)
    left = Left { scene: next, moves: left.moves + 1 }
    @expect_room(left)
  }

  @tried = @code
  if left.moves > 0 { @half_played[@code] = left }
}

test "the page keeps a place exactly when the model does, whatever comes between" {
  set_time_limit(120s)
  var bench = Bench { tab: open_quietly("/?build=room") }, rng = random.new(u32(each(0..4)))
  for _ in 0..20 {
    bench.try_room(edit rng)
    if rng.below(4) == 0 { choose_room(bench.tab, "bump") }
    bench.tab.click("Build a room")
    for _ in 0..rng.below(3) { bench.change_room(edit rng) }
    if rng.below(4) == 0 { bench.tab.reload() }
  }

  expect bench.places_kept > 0
}
