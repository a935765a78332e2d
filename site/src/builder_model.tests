// Makes changes at random in the workshop, and compares it with a model of its own after each.
import random
import test_tabs { BrowserTab, css }
import ./helpers { drawn_squares, open_quietly, put, workshop_square }
import ./model
import ./plan { Tile }

with test_tabs

// A plan as rows of letters, so that what follows shares no code with the workshop.
data Sketch { rows: List<List<u8>> }

fn Sketch.new(code: Str) -> Sketch { Sketch { rows: code.split('-').map(row => concat([row])) } }

fn saved_sketch(tab: BrowserTab) -> Sketch? {
  Sketch((try tab.stored(:local, "pretend-mirror-draft")).replace("\"", ""))
}

fn Sketch.put(edit self, x: Int, y: Int, letter: u8) {
  is_mark = letter is 'N' | 'A' | 'n' | 'a'
  if is_mark {
    @rows = @rows.map(row => row.map(other => if other == letter { '.' } else { other }))
  }

  @rows[y][x] = if not is_mark and @rows[y][x] == letter { '.' } else { letter }
}

fn Sketch.resize(edit self, width: Int, height: Int) {
  @rows = List.filled_by(height, y => List.filled_by(width, x => @rows.get(y)?.get(x) else '.'))
}

// Makes any change on the page, and returns what should come of it.
fn change_at_random(tab: BrowserTab, take sketch: Sketch, edit rng: random.Rng) -> Sketch {
  (width, height) = (sketch.rows[0].size, sketch.rows.size)
  match rng.below(12) {
    0 => {
      tab.click("Jumble")
      return saved_sketch(tab) else panic("the jumbled room wasn't saved")
    }
    1..=3 => {
      walls = [("Narrower", -1, 0), ("Wider", 1, 0), ("Shallower", 0, -1), ("Deeper", 0, 1)]
      (label, wider, deeper) = walls[rng.below(walls.size)]
      if not (3 <= width + wider <= 7 and 3 <= height + deeper <= 7) { return sketch }
      tab.click(label)
      sketch.resize(width + wider, height + deeper)
    }
    else => {
      (tile, x, y) = (Tile.all[rng.below(Tile.all.size)], rng.below(width), rng.below(height))
      put(tab, tile.label, x + 1, y + 1)
      sketch.put(x, y, tile.letter[0])
    }
  }

  sketch
}

fn expect_sketch(tab: BrowserTab, sketch: Sketch) {
  expect (saved_sketch(tab) else sketch) == sketch
  expect tab.count(css(".spot")) == sketch.rows.sum(row => row.size)
  floor = model.Floor { rows: sketch.rows.map(row => row.utf8_lossy()) }
  cast = floor.first_mirror().map(line => floor.pretend_jacks(line)) else []
  expect drawn_squares(tab, ".pretend-jack") == cast
  for y, row in sketch.rows {
    for x, letter in row {
      tile = Tile.all.first_where(it => it.letter[0] == letter) else panic("no such tile")
      pretend = if cast.has((x + 1, y + 1)) { ", with a pretend jack-in-the-box" } else { "" }
      expect tab.name_of(workshop_square(x + 1, y + 1)).ends_with(": {tile.label}{pretend}")
    }
  }
}

// Returns the tab that takes this one's place. That's usually itself, left as it was.
fn interrupt_at_random(tab: BrowserTab, edit rng: random.Rng) -> BrowserTab {
  match rng.below(8) {
    0 => tab.reload()
    1 => {
      tab.close()
      return open_quietly("/?build=room")
    }
    else => {}
  }

  tab
}

const first_sketch = Sketch("t...p-.N.A.-..d..-.....-n...a")

test "each change alters only what it should, and any tab can take it back, whatever came between" {
  set_time_limit(120s)
  var tabs = [open_quietly("/?build=room"), open_quietly("/?build=room")]
  var versions: List<Sketch> = [first_sketch], at = 0
  var rng = random.new(u32(each(0..4)))
  for _ in 0..50 {
    tab = tabs[rng.below(tabs.size)]
    match rng.below(4) {
      0 if at > 0 => {
        tab.click("Undo")
        at -= 1
      }
      1 | 2 if at < versions.size - 1 => {
        tab.click("Redo")
        at += 1
      }
      else => {
        changed = change_at_random(tab, versions[at], edit rng)
        if changed != versions[at] {
          at += 1
          versions = versions[..at] + [changed]
        }
      }
    }

    for edit shown in tabs {
      shown = interrupt_at_random(shown, edit rng)
      expect_sketch(shown, versions[at])
      expect shown.is_enabled("Undo") == (at > 0)
      expect shown.is_enabled("Redo") == (at < versions.size - 1)
    }
  }
}

test "a hundred changes can all be undone, and then redone, whatever came between" {
  set_time_limit(480s)
  var tab = open_quietly("/?build=room"), rng = random.new(100)
  var versions: List<Sketch> = [first_sketch]
  while versions.size <= 100 {
    latest = copy versions[versions.size - 1]
    changed = change_at_random(tab, latest, edit rng)
    if changed != latest { versions.push(changed) }
    tab = interrupt_at_random(tab, edit rng)
  }

  for (button, expected) in [("Undo", versions.reversed()), ("Redo", versions)] {
    for version in expected[1..] {
      expect tab.is_enabled(button)
      tab.click(button)
      tab = interrupt_at_random(tab, edit rng)
      expect_sketch(tab, version)
    }

    expect tab.is_disabled(button)
  }
}
