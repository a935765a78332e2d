// What the tests share. A test names a square by its column and row, counted from 1, as the page
// does. An x and a y are coordinates, which begin at 0.
import json
import test_tabs { BrowserTab, css, open_blank_tab, wait }
import ./levels
import ./position { Move }
import ./room { Room }

pub fn room_of(code: Str) -> Room { room.from_code(code) else panic("{code} isn't a room") }

// Reads moves such as "UURM", where M declares a mirror.
pub fn moves_of(letters: Str) -> List<Move> {
  letters.bytes.map(letter => match letter {
    'U' => Move.tumble(:up)
    'R' => Move.tumble(:right)
    'D' => Move.tumble(:down)
    'L' => Move.tumble(:left)
    'M' => Move.declare
    else => panic("{letters} aren't all moves")
  })
}

pub fn letter_of(move: Move) -> Text {
  if move is :tumble(direction) { direction.name[..1].upper_ascii() } else { "M" }
}

// Presses the keys for moves such as "UURM".
pub fn play(tab: BrowserTab, letters: Str) {
  for move in moves_of(letters) {
    match move {
      :tumble(direction) => tab.press(direction.name)
      :declare => tab.press("m")
    }
  }
}

// Plays moves that finish the room, and waits until the finish's buttons take presses.
pub fn play_to_finish(tab: BrowserTab, letters: Str) {
  play(tab, letters)
  wait(500ms)
}

// For a button that opens a room or closes a dialog. The page asks where a click is if it comes any
// sooner after that, and the test then has to move to Chromium, which is slow.
pub fn click_and_wait(tab: BrowserTab, target: Str) {
  tab.click(target)
  wait(500ms)
}

pub fn choose_room(tab: BrowserTab, id: Str) {
  tab.click("Rooms")
  click_and_wait(tab, css("#door-{id}"))
}

pub fn workshop_square(column: Int, row: Int) -> Text { css("#spot-{column - 1}-{row - 1}") }

// Picks something up in the workshop, and puts it on a square.
pub fn put(tab: BrowserTab, label: Str, column: Int, row: Int) {
  tab.click(label)
  tab.click(workshop_square(column, row))
}

pub fn transform_of(tab: BrowserTab, selector: Str) -> Text {
  tab.attribute(css(selector), "transform") else panic("{selector} has no transform")
}

pub fn numbers_in(transform: Str) -> List<Int> {
  spaced = transform.replace("(", " ").replace(")", " ")
  spaced.words().list().filter_map(word => word.to_int())
}

// Where the twins are drawn, and which way up, as in "2,1 hands / 4,1 hands".
pub fn drawn_twins(tab: BrowserTab) -> Text {
  "{drawn_twin(tab, "#nora")} / {drawn_twin(tab, "#aron")}"
}

fn drawn_twin(tab: BrowserTab, id: Str) -> Text {
  shift = transform_of(tab, id)
  [x, y] = numbers_in(shift) else panic("can't read {shift}")
  expect shift == "translate({x} {y})" and x % 100 == 0 and y % 100 == 0
  square = "{x / 100 + 1},{y / 100 + 1}"
  turn = transform_of(tab, "{id} .acrobat")
  if turn.contains("rotate(0)") { return "{square} feet" }
  if turn.contains("rotate(180)") { "{square} hands" } else { "{square} back" }
}

// The columns and rows of all that's drawn on a square and matches the selector.
pub fn drawn_squares(tab: BrowserTab, selector: Str) -> List<(Int, Int)> {
  count = tab.count(css(selector))
  var squares = List<(Int, Int)>()
  for at in 0..49 {
    if squares.size == count { break }
    (x, y) = (at % 7, at / 7)
    if tab.count(css("{selector}[transform='translate({x * 100} {y * 100})']")) == 1 {
      squares.push((x + 1, y + 1))
    }
  }

  expect squares.size == count
  squares
}

pub fn text_of(tab: BrowserTab, selector: Str) -> Text { tab.texts(css(selector)).join(" | ") }

// Opens the workshop with this plan as its saved room.
pub fn open_workshop_with(code: Str) -> BrowserTab {
  tab = open_quietly("/?build=room")
  tab.store(:local, "pretend-mirror-draft", json.encode(code))
  tab.reload()
  tab
}

// What's on each square of the workshop, and the par or why there's none.
pub fn drawn_workshop(tab: BrowserTab) -> Text {
  squares =
    List.filled_by(49, i => workshop_square(i % 7 + 1, i / 7 + 1)).filter(it => tab.count(it) > 0)
  squares.map(square => tab.name_of(square)).join("; ") + ". " + text_of(tab, ".commentary")
}

pub const first_words = "Lead Nora with the arrows, a swipe, or a tap beside her."
pub const carrying_on = "Carrying on from where you left off."

// The room has only just opened, at its start.
pub fn expect_start(tab: BrowserTab) {
  expect text_of(tab, "#moves") == "0" and text_of(tab, ".commentary") == first_words
  expect tab.is_disabled("Undo") and tab.is_disabled("Redo")
}

pub fn saved_scores(tab: BrowserTab) -> Text? { tab.stored(:local, "pretend-mirror-scores") }

// Saves a best of par for each room up to Grand Finale, and opens the page again.
pub fn come_back_after_grand_finale(tab: BrowserTab) {
  best = Map.of(levels.all[..18], level => (level.id, level.par))
  tab.store(:local, "pretend-mirror-scores", `{"best":` + json.encode(best) + `}`)
  tab.visit("/")
}

// Opens the page with its sound off, since a test that plays any has to move to Chromium, which is
// slow. To give the window a touch screen, pass its width and height.
pub fn open_quietly(
  address: Str,
  browser: Str = "laptop",
  touch_screen: (Int, Int)? = none,
) -> BrowserTab {
  tab = open_blank_tab(browser: browser)
  if touch_screen is some((width, height)) {
    tab.add_touch_screen()
    tab.resize(width, height)
  }

  tab.store(:local, "pretend-mirror-muted", "true")
  tab.visit(address)
  tab
}

// Gives one tab all that another has kept, without telling its page.
pub fn copy_kept_rooms(from: BrowserTab, to: BrowserTab) {
  for key in from.stored_keys(:session) {
    to.store(:session, key, from.stored(:session, key), is_heard: false)
  }
}

// Acts out a Back that brings this tab's page back as it was, after a later load of the page has
// been played. A test's browser never does that, so a second tab stands in for the later load.
pub fn come_back_from(tab: BrowserTab, later: BrowserTab) {
  copy_kept_rooms(later, tab)
  later.close()
  tab.fire_event(css("html"), "pageshow")
}

// A point of the screen, which stays where it is whatever the page draws there.
pub data Spot { x: F64, y: F64 }

pub fn middle_of(tab: BrowserTab, target: Str) -> Spot {
  box = tab.bounding_box(target)
  Spot { x: box.x + box.width / 2.0, y: box.y + box.height / 2.0 }
}

// A step has to name an element, and an open dialog is the only one that can be reached.
fn within_reach(tab: BrowserTab, spot: Spot) -> (Text, F64, F64) {
  target = css(if tab.count(css("dialog")) > 0 { "dialog" } else { "html" })
  box = tab.bounding_box(target)
  (target, spot.x - box.x, spot.y - box.y)
}

pub fn tap_at(tab: BrowserTab, spot: Spot) {
  (target, x, y) = within_reach(tab, spot)
  tab.finger_down(target, x, y)
  tab.finger_up()
}

// Clicks wherever the pointer was left.
pub fn click_here(tab: BrowserTab) {
  tab.pointer_down()
  tab.pointer_up()
}

pub fn click_at(tab: BrowserTab, spot: Spot) {
  (target, x, y) = within_reach(tab, spot)
  tab.point_at(target, x, y)
  click_here(tab)
}
