import random
import test_tabs { BrowserTab, css }
import ./helpers { click_here, drawn_twins, open_quietly, text_of }
import ./model { Floor, twins_in }

with test_tabs

const playroom = css(".stage .playroom")

// This points near a corner of the square, where a slip in the scale would give another square.
fn point_at_square(tab: BrowserTab, column: Int, row: Int) {
  tab.point_at(playroom, F64((column - 1) * 100 - 46), F64((row - 1) * 100 + 46))
}

fn click_square(tab: BrowserTab, column: Int, row: Int) {
  point_at_square(tab, column, row)
  click_here(tab)
}

test "a click beside either twin sends that twin there, and one elsewhere does nothing" {
  tab = open_quietly("/")
  click_square(tab, 3, 4)
  expect text_of(tab, "#moves") == "0"
  click_square(tab, 1, 3)
  expect drawn_twins(tab) == "1,3 hands / 5,3 hands"
  click_square(tab, 4, 3)
  expect drawn_twins(tab) == "2,3 back / 4,3 back"
}

test "a right click makes no move" {
  tab = open_quietly("/")
  point_at_square(tab, 1, 3)
  tab.right_click(playroom)
  expect text_of(tab, "#moves") == "0"
}

test "pointing beside a twin shows where each would land" {
  tab = open_quietly("/?room=on-the-slant")
  point_at_square(tab, 3, 4)
  expect tab.count(css(".preview")) == 1
  expect tab.attribute(css("#ghost-aron"), "transform") == "translate(200 300)"
  expect tab.count(css("#ghost-aron [transform*='rotate(180)']")) == 1
  tab.hover(css("h2"))
  expect tab.count(css(".preview")) == 0
}

test "a swipe makes one somersault, however long it is" {
  tab = open_quietly("/")
  tab.finger_down(playroom, 100.0, 100.0)
  tab.finger_move(playroom, 300.0, 140.0)
  tab.finger_up()
  expect drawn_twins(tab) == "2,2 hands / 4,2 hands"
  tab.finger_down(playroom, 100.0, 200.0)
  tab.finger_move(playroom, 90.0, 150.0)
  tab.finger_up()
  expect drawn_twins(tab) == "2,1 back / 4,1 back"
}

test "a swipe that's drawn back, or a pinch, makes no move" {
  tab = open_quietly("/")
  tab.finger_down(playroom, 100.0, 100.0)
  tab.finger_move(playroom, 300.0, 100.0)
  tab.finger_move(playroom, 105.0, 100.0)
  tab.finger_up()
  tab.finger_down(playroom, 100.0, 100.0)
  tab.finger_down(playroom, 150.0, 100.0, finger: 2)
  tab.finger_move(playroom, 350.0, 100.0, finger: 2)
  tab.finger_up(finger: 2)
  tab.finger_up()
  expect text_of(tab, "#moves") == "0"
}

test "a pinch makes no move, even if one finger slides on after the other has lifted" {
  tab = open_quietly("/")
  tab.finger_down(playroom, 100.0, 100.0)
  tab.finger_down(playroom, 150.0, 100.0, finger: 2)
  tab.finger_move(playroom, 350.0, 100.0, finger: 2)
  tab.finger_up(finger: 2)
  tab.finger_move(playroom, 100.0, 200.0)
  tab.finger_up()
  expect text_of(tab, "#moves") == "0"
}

test "swipes still work after the playroom has gone from under a finger" {
  tab = open_quietly("/?build=room")
  tab.click("Rooms")
  tab.click(css("#door-first-steps"))
  tab.finger_down(playroom, 200.0, 200.0)
  tab.back()
  tab.finger_up()
  tab.forward()
  tab.finger_down(playroom, 100.0, 100.0, finger: 2)
  tab.finger_move(playroom, 300.0, 100.0, finger: 2)
  tab.finger_up(finger: 2)
  expect drawn_twins(tab) == "2,2 hands / 4,2 hands"
}

// Both twins can go all four ways from the start, and no square is beside them both.
const open_floor = "......-.N..A.-......-n....a"

// A finger goes from square to square.
data Finger { number: Int, from: (Int, Int), at: (Int, Int), has_slid: Bool = false }

// The rows are touched a little above their middles, so that no swipe is exactly diagonal.
fn point_in(square: (Int, Int)) -> (F64, F64) {
  (F64((square.0 - 1) * 100), F64((square.1 - 1) * 90))
}

table tapped_move(square: (Int, Int)) -> Str {
  (2, 1) or (5, 1) => "U"
  (3, 2) or (4, 2) => "R"
  (2, 3) or (5, 3) => "D"
  (1, 2) or (6, 2) => "L"
  else             => ""
}

// What a finger asks for if it's the only one. That's empty if it asks for nothing.
fn Finger.asked_move(self) -> Text {
  if not @has_slid { return tapped_move(@at) }
  (from, to) = (point_in(@from), point_in(@at))
  (dx, dy) = (to.0 - from.0, to.1 - from.1)
  if dx > dy.abs() { return "R" }
  if -dx > dy.abs() { return "L" }
  if dy > 0.0 { "D" } else if dy < 0.0 { "U" } else { "" }
}

// Puts down, slides and lifts fingers until none is left, and returns the move that was asked for.
fn touch_at_random(tab: BrowserTab, edit rng: random.Rng) -> Text {
  var fingers = List<Finger>(), used = 0
  loop {
    square = (1 + rng.below(6), 1 + rng.below(4))
    (x, y) = point_in(square)
    match if fingers.is_empty() { 0 } else { rng.below(18) } {
      0..=2 => if used < 3 {
        used += 1
        tab.finger_down(playroom, x, y, finger: used)
        fingers.push(Finger { number: used, from: square, at: square })
      }
      3..=9 => {
        edit finger = fingers[rng.below(fingers.size)]
        tab.finger_move(playroom, x, y, finger: finger.number)
        finger = Finger { ..finger, at: square, has_slid: finger.has_slid or square != finger.at }
      }
      10..=14 => {
        finger = fingers.remove(rng.below(fingers.size))
        tab.finger_up(finger: finger.number)
        if fingers.is_empty() {
          return if used == 1 { finger.asked_move() } else { "" }
        }
      }
      15 => {
        tab.cancel_touch()
        return ""
      }
      else => {
        leave_and_return(tab, fingers, rng.below(fingers.size + 1))
        return ""
      }
    }
  }
}

// Goes Forward and then Back, with some of the fingers lifted in between and the rest afterward.
fn leave_and_return(tab: BrowserTab, fingers: [Finger], lifted_away: Int) {
  tab.forward()
  for finger in fingers[..lifted_away] { tab.finger_up(finger: finger.number) }
  expect tab.count(css(".tumbling, .bumping")) == 0
  tab.back()
  for finger in fingers[lifted_away..] { tab.finger_up(finger: finger.number) }
}

test "a touch makes a move only if it's one finger's tap or swipe, and then the one asked for" {
  set_time_limit(120s)
  floor = Floor(open_floor)
  tab = open_quietly("/?plan={open_floor}&from=home")
  seed = each(0..8)
  if seed % 2 == 0 {
    tab.click("Build a room")
  } else {
    tab.click("Rooms")
    tab.click(css("#door-first-steps"))
  }

  tab.back()
  var rng = random.new(u32(seed))
  for _ in 0..20 {
    move = touch_at_random(tab, edit rng)
    expected = if move.is_empty() { floor.start() } else { floor.after(floor.start(), move) }
    expect drawn_twins(tab) == twins_in(expected)
    tab.press("r")
  }
}
