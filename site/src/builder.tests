import random
import test_tabs { BrowserTab, css, wait }
import ./helpers {
  Spot, drawn_squares, drawn_twins, middle_of, open_quietly, play, put, tap_at, text_of,
  workshop_square,
}
import ./model
import ./plan { Tile }

with test_tabs

test "a room is built, given its par, played, and found again by Back" {
  tab = open_quietly("/")
  tab.click("Build a room")
  put(tab, "Nora's mat", 2, 5)
  put(tab, "Aron's mat", 4, 5)
  expect text_of(tab, ".commentary") == "Par is 3, with no new mirror."
  tab.click("Play this room")
  expect drawn_twins(tab) == "2,2 feet / 4,2 feet" and text_of(tab, "#par") == "3"
  tab.back()
  tab.reload()
  expect tab.is_visible("Column 2, row 5: Nora's mat")
    and tab.count(css(".playroom .piece-nora_mat")) == 1
}

test "the par of a room that needs mirrors says how many" {
  tab = open_quietly("/?build=room")
  tab.store(:local, "pretend-mirror-draft", `"....p-.hN.A-.ss.a-....n-kd..."`)
  expect text_of(tab, ".commentary") == "Par is 9, with 2 new mirrors."
}

test "a room that can't be played says why" {
  tab = open_quietly("/?build=room")
  put(tab, "Aron", 4, 3)
  expect tab.is_visible("The twins have to start on the same row, column or diagonal.")
  expect tab.is_disabled("Play this room")
  tab.click("Undo")
  expect not tab.is_disabled("Play this room")
  put(tab, "Sofa", 1, 4)
  put(tab, "Sofa", 2, 5)
  expect tab.is_visible("There's no way to finish this room yet. Try moving something.")
  expect tab.is_disabled("Play this room")
  put(tab, "Bare floor", 2, 2)
  expect tab.is_visible("Nora needs a square.")
}

test "the same furniture put down twice is taken away, by the keyboard too" {
  tab = open_quietly("/?build=room")
  put(tab, "Drum", 3, 3)
  expect tab.is_visible("Column 3, row 3: Bare floor")
  tab.press_in(workshop_square(3, 3), "enter")
  expect tab.is_visible("Column 3, row 3: Drum")
}

test "Enter that's held a little too long leaves the furniture where it was put" {
  tab = open_quietly("/?build=room")
  tab.focus(workshop_square(3, 1))
  tab.key_down("enter")
  tab.key_repeat("enter")
  tab.key_up("enter")
  expect tab.name_of(workshop_square(3, 1)) == "Column 3, row 1: Sofa"
}

test "the walls move between 3 and 7 squares apart, and Undo brings back what they cut off" {
  tab = open_quietly("/?build=room")
  for label in ["Narrower", "Narrower", "Deeper", "Deeper"] { tab.click(label) }
  expect tab.count(css(".floor")) == 21 and text_of(tab, ".sizes span") == "3 wide | 7 deep"
  expect tab.is_disabled("Narrower") and tab.is_disabled("Deeper")
  expect tab.is_visible("Aron needs a square.")
  for _ in 0..4 { tab.click("Undo") }
  expect tab.is_visible("Column 5, row 5: Aron's mat") and tab.is_disabled("Undo")
}

test "one Undo too many loses nothing" {
  tab = open_quietly("/?build=room")
  put(tab, "Sofa", 3, 1)
  tab.click("Jumble")
  tab.click("Undo")
  tab.click("Undo")
  tab.click("Redo")
  expect tab.is_visible("Column 3, row 1: Sofa")
}

test "a jack is put down and taken away like other furniture" {
  tab = open_quietly("/?build=room")
  put(tab, "Jack-in-the-box", 3, 1)
  tab.reload()
  expect tab.name_of(workshop_square(3, 1)) == "Column 3, row 1: Jack-in-the-box"
  expect tab.count(css(".playroom .piece-jack")) == 1
  put(tab, "Jack-in-the-box", 3, 1)
  expect tab.count(css(".playroom .piece-jack")) == 0
}

test "the workshop draws the first mirror's pretend jacks, and its par allows for them" {
  tab = open_quietly("/?build=room")
  put(tab, "Jack-in-the-box", 2, 3)
  expect drawn_squares(tab, ".pretend-jack") == [(4, 3)]
  expect tab.is_visible("Column 4, row 3: Bare floor, with a pretend jack-in-the-box")
  expect text_of(tab, ".commentary").starts_with("Par is 6,")
  put(tab, "Drum", 1, 4)
  expect text_of(tab, ".commentary").starts_with("Par is 19,")
  put(tab, "Jack-in-the-box", 1, 4)
  expect drawn_squares(tab, ".pretend-jack") == [(4, 3), (5, 4)]
  expect tab.is_visible("There's no way to finish this room yet. Try moving something.")
  tab.reload()
  tab.click("Undo")
  expect text_of(tab, ".commentary").starts_with("Par is 19,")
  tab.click("Play this room")
  expect text_of(tab, "#par") == "19"
}

test "a plan that has no first mirror has no pretend jacks" {
  tab = open_quietly("/?build=room")
  put(tab, "Jack-in-the-box", 2, 3)
  expect tab.count(css(".glass, .pretend-jack")) == 2
  put(tab, "Aron", 4, 3)
  expect tab.count(css(".glass, .pretend-jack")) == 0
}

test "the largest room with a jack and no finish gets its verdict" {
  set_time_limit(120s)
  tab = open_quietly("/?build=room")
  tab.store(
    :local,
    "pretend-mirror-draft",
    `"ns.....-s......-.......-..N.A..-.......-.......-......a"`,
  )
  put(tab, "Jack-in-the-box", 4, 6)
  expect tab.is_visible("Column 4, row 6: Jack-in-the-box")
  expect tab.is_visible("There's no way to finish this room yet. Try moving something.")
}

test "the toybox has three full rows, on a phone too" {
  tab = open_quietly("/?build=room")
  tab.resize(each(320, 390, 1280), 800)
  tops = Tile.all.map(tile => tab.bounding_box(tile.label).y)
  expect Set.of(tops.map(top => top.to_fixed(0))).size == 3
  expect tops.all(top => tops.count(other => other == top) == 5)
}

test "Jumble makes a room that can be played" {
  tab = open_quietly("/?build=room")
  tab.click("Jumble")
  expect tab.count(css(".floor")) == 30 and not tab.is_disabled("Play this room")
}

// What's on each square, and the par or why there's none.
fn drawn_room(tab: BrowserTab) -> Text {
  squares =
    List.filled_by(49, i => workshop_square(i % 7 + 1, i / 7 + 1)).filter(it => tab.count(it) > 0)
  squares.map(square => tab.name_of(square)).join("; ") + ". " + text_of(tab, ".commentary")
}

fn scroll_to_the_buttons(tab: BrowserTab) { tab.hover("Play this room") }

fn tap_slowly(tab: BrowserTab, spot: Spot, times: Int) {
  for _ in 0..times {
    tap_at(tab, spot)
    wait(700ms)
  }
}

test "one tap too many where Undo was loses nothing" {
  set_time_limit(120s)
  (width, height) = each((390, 844), (412, 915), (768, 1024), (390, 664), (1280, 800))
  tab = open_quietly("/?build=room", touch_screen: (width, height))
  first = drawn_room(tab)
  tab.tap("Wider")
  put(tab, "Sofa", 6, 3)
  put(tab, "Drum", 1, 3)
  built = drawn_room(tab)
  scroll_to_the_buttons(tab)
  tap_slowly(tab, Spot { ..middle_of(tab, "Undo"), x: tab.bounding_box("Undo").x + 18.0 }, 4)
  expect text_of(tab, ".sizes span") == "5 wide | 5 deep" and drawn_room(tab) == first
  for _ in 0..3 { tab.tap("Redo") }
  expect text_of(tab, ".sizes span") == "6 wide | 5 deep" and drawn_room(tab) == built
}

test "a second tap where Wider, Shallower or Jumble was presses it again" {
  set_time_limit(120s)
  tab = open_quietly("/?build=room", touch_screen: (412, 915))
  scroll_to_the_buttons(tab)
  for label in ["Wider", "Shallower"] { tap_slowly(tab, middle_of(tab, label), 2) }
  expect text_of(tab, ".sizes span") == "7 wide | 3 deep"
  built = drawn_room(tab)
  tap_slowly(tab, middle_of(tab, "Jumble"), 2)
  expect text_of(tab, "h2") == "Build a room"
  for _ in 0..2 { tab.tap("Undo") }
  expect drawn_room(tab) == built
}

// A walk through every size from 3 by 3 to 7 by 7, on which the verdict changes too.
fn tour_of_sizes() -> List<Text> {
  var labels: List<Text> = ["Jumble", "Undo", "Redo", "Undo", "Wider", "Wider", "Deeper", "Deeper"]
  for row in 0..5 {
    if row > 0 { labels.push("Shallower") }
    for _ in 0..4 {
      labels.push(if row % 2 == 0 { "Narrower" } else { "Wider" })
    }
  }

  labels + ["Jumble", "Undo", "Redo"]
}

// A button shrinks a little about its middle while it's pressed. Layout goes by 64ths of a pixel,
// so a middle is a whole number of 128ths.
fn middles_of_buttons(tab: BrowserTab) -> List<(F64, F64)> {
  tab.bounding_boxes(css(".panel button")).map(
    box => ((128.0 * box.x + 64.0 * box.width).round(), (128.0 * box.y + 64.0 * box.height).round())
  )
}

test "no button of the workshop moves when one is pressed, on any screen" {
  set_time_limit(240s)
  (width, height) = each(
    (412, 1400),
    (390, 844),
    (320, 568),
    (280, 480),
    (768, 1024),
    (844, 390),
    (820, 560),
    (1280, 800),
  )
  tab = open_quietly("/?build=room", touch_screen: (width, height))

  // At its foot, a page that gets shorter has to scroll, which moves the buttons too.
  tab.scroll_by(css(".heading"), 0.0, 2000.0)
  places = middles_of_buttons(tab)
  for label in tour_of_sizes() {
    tap_at(tab, middle_of(tab, label))
    expect middles_of_buttons(tab) == places

    // Nor is that done by letting one part run over another.
    [floor, verdict, panel] = tab.bounding_boxes(css(".playroom, .commentary, .panel"))
      else panic("a part of the workshop is missing")
    expect not (floor.overlaps(verdict) or floor.overlaps(panel) or verdict.overlaps(panel))
  }

  tab.tap("Undo")
  expect text_of(tab, ".sizes span") == "3 wide | 3 deep"
}

test "Undo and Redo reach across Jumble and a reload" {
  tab = open_quietly("/?build=room")
  first = drawn_room(tab)
  expect text_of(tab, ".commentary") == "Par is 6, with no new mirror."
  put(tab, "Nora's mat", 2, 5)
  put(tab, "Aron's mat", 4, 5)
  built = drawn_room(tab)
  tab.click("Jumble")
  jumbled = drawn_room(tab)
  tab.reload()
  expect tab.is_enabled("Undo")
  tab.click("Undo")
  expect drawn_room(tab) == built and text_of(tab, ".commentary") == "Par is 3, with no new mirror."
  for _ in 0..2 { tab.click("Undo") }
  expect drawn_room(tab) == first and tab.is_disabled("Undo")
  tab.reload()
  for _ in 0..3 { tab.click("Redo") }
  expect drawn_room(tab) == jumbled and tab.is_disabled("Redo")
}

test "what a wall cut off comes back after the tab has been closed" {
  closed = open_quietly("/?build=room")
  closed.click("Narrower")
  expect text_of(closed, ".commentary") == "Aron's mat needs a square."
  closed.close()
  tab = open_quietly("/?build=room")
  expect tab.is_enabled("Undo")
  tab.click("Undo")
  expect text_of(tab, ".sizes span") == "5 wide | 5 deep"
  expect tab.is_visible("Column 5, row 1: Potted plant")
  expect tab.is_visible("Column 5, row 5: Aron's mat")
  expect text_of(tab, ".commentary") == "Par is 6, with no new mirror."
}

test "two tabs share one Undo and one Redo" {
  (first, second) = (open_quietly("/?build=room"), open_quietly("/?build=room"))
  put(first, "Sofa", 3, 1)
  put(second, "Blocks", 3, 5)
  expect first.is_visible("Column 3, row 5: Blocks") and second.is_visible("Column 3, row 1: Sofa")
  expect first.is_enabled("Undo")
  first.click("Undo")
  for tab in [first, second] {
    expect tab.is_visible("Column 3, row 1: Sofa") and tab.is_visible("Column 3, row 5: Bare floor")
  }

  second.click("Redo")
  for tab in [first, second] {
    expect tab.is_visible("Column 3, row 1: Sofa") and tab.is_visible("Column 3, row 5: Blocks")
  }

  second.click("Undo")
  put(first, "Drum", 1, 3)
  expect first.is_disabled("Redo") and second.is_disabled("Redo")
}

test "a room that was saved without its changes opens with nothing to undo" {
  tab = open_quietly("/?build=room")
  tab.store(:local, "pretend-mirror-draft", `"....p-.hN.A-.ss.a-....n-kd..."`)
  tab.reload()
  saved = drawn_room(tab)
  expect text_of(tab, ".commentary") == "Par is 9, with 2 new mirrors."
  expect tab.is_disabled("Undo") and tab.is_disabled("Redo")
  tab.click("Jumble")
  tab.reload()
  expect tab.is_enabled("Undo")
  tab.click("Undo")
  expect drawn_room(tab) == saved and tab.is_disabled("Undo")
}

test "a room and its changes that were saved before there were jacks still open" {
  tab = open_quietly("/?build=room")
  saved = `"sbctd-.N.A.-khup.-.....-n...a"`
  changes = `{"earlier":["N.A-...-n.a"],"current":` + saved + `,"later":["N.A-...-...-n.a"]}`
  tab.store(:local, "pretend-mirror-draft-history", changes)
  tab.store(:local, "pretend-mirror-draft", saved)
  tab.reload()
  expect tab.is_visible("Column 4, row 3: Potted plant")
  tab.click("Undo")
  expect text_of(tab, ".commentary") == "Par is 6, with no new mirror."
  for _ in 0..2 { tab.click("Redo") }
  expect text_of(tab, ".commentary") == "Par is 3, with no new mirror."
}

test "a room whose saved changes can't be read, or are another room's, opens without them" {
  tab = open_quietly("/?build=room")
  put(tab, "Sofa", 3, 1)
  built = drawn_room(tab)
  changes = each(
    "[oops",
    `{"earlier":["t...p"],"current":"t.s.p-.N.A.-..d..-.....-n...a","later":[]}`,
    `{"earlier":[],"current":"t.s.p-.N.A.-..d..-.....-n...a","later":["N.A-?..-n.a"]}`,
    `{"earlier":["N.A-...-n.a"],"current":"N.A-.d.-n.a","later":["N.A-.s.-n.a"]}`,
  )
  tab.store(:local, "pretend-mirror-draft-history", changes)
  tab.reload()
  expect drawn_room(tab) == built and tab.is_disabled("Undo") and tab.is_disabled("Redo")
  tab.click("Jumble")
  tab.reload()
  tab.click("Undo")
  expect drawn_room(tab) == built and tab.is_disabled("Undo")
}

test "a tab that hasn't yet heard of another's change doesn't erase it" {
  tab = open_quietly("/?build=room")
  narrowed = `"t...-.N.A-..d.-....-n..."`
  changes = `{"earlier":["t...p-.N.A.-..d..-.....-n...a"],"current":` + narrowed + `,"later":[]}`
  tab.store(:local, "pretend-mirror-draft-history", changes, is_heard: false)
  tab.store(:local, "pretend-mirror-draft", narrowed, is_heard: false)

  // The second of these squares is now beyond the wall.
  (column, sofas) = each((3, 1), (5, 0))
  put(tab, "Sofa", column, 1)
  expect tab.count(css(".playroom .piece-sofa")) == sofas
  for _ in 0..sofas { tab.click("Undo") }
  expect text_of(tab, ".sizes span") == "4 wide | 5 deep"
  tab.click("Undo")
  expect text_of(tab, ".sizes span") == "5 wide | 5 deep" and tab.is_disabled("Undo")
}

test "a browser that can't save says so, and its Undo and Redo still work" {
  tab = open_quietly("/?build=room")
  tab.set_storage_full(true)
  for label in ["Narrower", "Narrower", "Undo", "Undo", "Redo"] { tab.click(label) }
  expect text_of(tab, ".sizes span") == "4 wide | 5 deep"
  expect tab.screen().contains("couldn't be saved")
  tab.set_storage_full(false)
  tab.click("Redo")
  tab.reload()
  for _ in 0..2 { tab.click("Undo") }
  expect text_of(tab, ".sizes span") == "5 wide | 5 deep"
}

test "Redo can't erase what another tab has built" {
  (first, second) = (open_quietly("/?build=room"), open_quietly("/?build=room"))
  put(first, "Sofa", 3, 1)
  first.click("Undo")
  put(second, "Blocks", 3, 5)
  expect first.is_visible("Column 3, row 5: Blocks") and first.is_disabled("Redo")
}

test "a game waits during a visit to the workshop, where its keys do nothing" {
  tab = open_quietly("/")
  play(tab, "R")
  tab.click("Build a room")
  play(tab, "DD")
  tab.back()
  expect drawn_twins(tab) == "2,2 hands / 4,2 hands" and text_of(tab, "#moves") == "1"
}

// A plan as rows of letters, so that what follows shares no code with the workshop.
data Sketch { rows: List<List<u8>> }

fn Sketch.new(code: Str) -> Sketch { Sketch { rows: code.split('-').map(row => concat([row])) } }

fn saved_sketch(tab: BrowserTab) -> Sketch? {
  Sketch((try tab.stored(:local, "pretend-mirror-draft")).replace("\"", ""))
}

fn Sketch.put(edit self, x: Int, y: Int, letter: u8) {
  is_mark = letter is 'N' | 'A' | 'n' | 'a'
  if is_mark {
    @rows = @rows.map(row => row.map(other => if other == letter { '.' } else { other }))
  }

  @rows[y][x] = if not is_mark and @rows[y][x] == letter { '.' } else { letter }
}

fn Sketch.resize(edit self, width: Int, height: Int) {
  @rows = List.filled_by(height, y => List.filled_by(width, x => @rows.get(y)?.get(x) else '.'))
}

// Makes any change on the page, and returns what should come of it.
fn change_at_random(tab: BrowserTab, take sketch: Sketch, edit rng: random.Rng) -> Sketch {
  (width, height) = (sketch.rows[0].size, sketch.rows.size)
  match rng.below(12) {
    0 => {
      tab.click("Jumble")
      return saved_sketch(tab) else panic("the jumbled room wasn't saved")
    }
    1..=3 => {
      walls = [("Narrower", -1, 0), ("Wider", 1, 0), ("Shallower", 0, -1), ("Deeper", 0, 1)]
      (label, wider, deeper) = walls[rng.below(walls.size)]
      if not (3 <= width + wider <= 7 and 3 <= height + deeper <= 7) { return sketch }
      tab.click(label)
      sketch.resize(width + wider, height + deeper)
    }
    else => {
      (tile, x, y) = (Tile.all[rng.below(Tile.all.size)], rng.below(width), rng.below(height))
      put(tab, tile.label, x + 1, y + 1)
      sketch.put(x, y, tile.letter[0])
    }
  }

  sketch
}

fn expect_sketch(tab: BrowserTab, sketch: Sketch) {
  expect (saved_sketch(tab) else sketch) == sketch
  expect tab.count(css(".spot")) == sketch.rows.sum(row => row.size)
  floor = model.Floor { rows: sketch.rows.map(row => row.utf8_lossy()) }
  cast = floor.first_mirror().map(line => floor.pretend_jacks(line)) else []
  expect drawn_squares(tab, ".pretend-jack") == cast
  for y, row in sketch.rows {
    for x, letter in row {
      tile = Tile.all.first_where(it => it.letter[0] == letter) else panic("no such tile")
      pretend = if cast.has((x + 1, y + 1)) { ", with a pretend jack-in-the-box" } else { "" }
      expect tab.name_of(workshop_square(x + 1, y + 1)).ends_with(": {tile.label}{pretend}")
    }
  }
}

// Returns the tab that takes this one's place. That's usually itself, left as it was.
fn interrupt_at_random(tab: BrowserTab, edit rng: random.Rng) -> BrowserTab {
  match rng.below(8) {
    0 => tab.reload()
    1 => {
      tab.close()
      return open_quietly("/?build=room")
    }
    else => {}
  }

  tab
}

const first_sketch = Sketch("t...p-.N.A.-..d..-.....-n...a")

test "each change alters only what it should, and any tab can take it back, whatever came between" {
  set_time_limit(120s)
  var tabs = [open_quietly("/?build=room"), open_quietly("/?build=room")]
  var versions: List<Sketch> = [first_sketch], at = 0
  var rng = random.new(u32(each(0..4)))
  for _ in 0..50 {
    tab = tabs[rng.below(tabs.size)]
    match rng.below(4) {
      0 if at > 0 => {
        tab.click("Undo")
        at -= 1
      }
      1 | 2 if at < versions.size - 1 => {
        tab.click("Redo")
        at += 1
      }
      else => {
        changed = change_at_random(tab, versions[at], edit rng)
        if changed != versions[at] {
          at += 1
          versions = versions[..at] + [changed]
        }
      }
    }

    for edit shown in tabs {
      shown = interrupt_at_random(shown, edit rng)
      expect_sketch(shown, versions[at])
      expect shown.is_enabled("Undo") == (at > 0)
      expect shown.is_enabled("Redo") == (at < versions.size - 1)
    }
  }
}

test "a hundred changes can all be undone, and then redone, whatever came between" {
  set_time_limit(480s)
  var tab = open_quietly("/?build=room"), rng = random.new(100)
  var versions: List<Sketch> = [first_sketch]
  while versions.size <= 100 {
    latest = copy versions[versions.size - 1]
    changed = change_at_random(tab, latest, edit rng)
    if changed != latest { versions.push(changed) }
    tab = interrupt_at_random(tab, edit rng)
  }

  for (button, expected) in [("Undo", versions.reversed()), ("Redo", versions)] {
    for version in expected[1..] {
      expect tab.is_enabled(button)
      tab.click(button)
      tab = interrupt_at_random(tab, edit rng)
      expect_sketch(tab, version)
    }

    expect tab.is_disabled(button)
  }
}
