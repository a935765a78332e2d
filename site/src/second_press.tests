import test_tabs { BrowserTab, css, wait }
import ./helpers {
  Spot, choose_room, click_at, drawn_twins, middle_of, open_quietly, play, play_to_finish, tap_at,
  text_of, workshop_square,
}
import ./levels

with test_tabs

test "a double click on a room, or outside the help, makes no move" {
  gap = each(50ms, 120ms, 250ms)
  tab = open_quietly("/")
  tab.click("Rooms")
  door = middle_of(tab, css("#door-bump"))
  click_at(tab, door)
  wait(gap)
  click_at(tab, door)
  expect text_of(tab, "h2, #moves") == "Bump! | 0" and drawn_twins(tab) == "1,1 feet / 3,1 feet"

  tab.click("How to play")
  outside = Spot { x: 190.0, y: 380.0 }
  click_at(tab, outside)
  wait(gap)
  click_at(tab, outside)
  expect tab.count(css("dialog")) == 0 and text_of(tab, "#moves") == "0"
  play(tab, "DRRD")
  expect tab.is_visible("4 moves, right on par.")
}

test "quick clicks on a move button and on Undo all count" {
  tab = open_quietly("/")
  choose_room(tab, "long-way-round")
  wait(1s)
  for (button, moves, twins) in [
    (css(".pad .way-down"), "2", "2,4 back / 4,4 back"),
    (css(".tools button", text: "Undo"), "0", "2,2 feet / 4,2 feet"),
  ] {
    tab.click(button)
    wait(100ms)
    tab.click(button)
    expect text_of(tab, "#moves") == moves and drawn_twins(tab) == twins
  }
}

type Hand = mouse | finger

fn press_at(tab: BrowserTab, hand: Hand, spot: Spot) {
  if hand == :mouse { click_at(tab, spot) } else { tap_at(tab, spot) }
}

// No hand is quite still, so the second press is a little to one side of the first.
fn expect_only_the_first_press(tab: BrowserTab, hand: Hand, spot: Spot) {
  before = tab.screen()
  press_at(tab, hand, spot)
  after = tab.screen()
  expect after != before and tab.count(css("dialog")) == 0
  for (delay, drift) in [(100ms, 0.0), (399ms, 5.0)] {
    wait(delay)
    press_at(tab, hand, Spot { x: spot.x + drift, y: spot.y - drift })
    expect tab.screen() == after
  }

  wait(1ms)
}

test "a second press does nothing in any room of the list" {
  set_time_limit(240s)
  (hand, width, height) = each((Hand.mouse, 1280, 800), (Hand.finger, 390, 664))
  tab = open_quietly("/")
  tab.resize(width, height)
  for level in levels.all {
    tab.click("Rooms")
    tab.hover(css("#door-{level.id}"))
    expect_only_the_first_press(tab, hand, middle_of(tab, css("#door-{level.id}")))
    expect text_of(tab, "h2, #moves") == "{level.title} | 0"
  }
}

// Each other button that opens a room or closes a dialog, and how to come to it.
table Opener | address: Str                                   | moves: Str | via: Str       | label: Str {
  next       | "/?room=first-steps"                           | "RDD"      | ""             | "Next room"
  another    | "/?plan=ssn.p-A...N-..a..-.....&from=surprise" | "LULMU"    | ""             | "Another surprise"
  play       | "/?plan=t...p-.N.A.-..d..-.....-n...a"         | "D"        | "Build a room" | "Play this room"
  surprise   | "/?room=bump"                                  | "D"        | "Rooms"        | "Surprise me"
  rooms      | "/?room=bump"                                  | "D"        | "Rooms"        | "Close"
  help       | "/?build=room"                                 | ""         | "How to play"  | "Close"
}

test "nor after any other button that opens a room or closes a dialog" {
  set_time_limit(120s)
  opener = each(Opener.all)
  (hand, width, height) = each((Hand.mouse, 1280, 800), (Hand.finger, 390, 844))
  tab = open_quietly(opener.address)
  tab.resize(width, height)
  play_to_finish(tab, opener.moves)
  if opener.via != "" { tab.click(opener.via) }
  tab.hover(opener.label)
  expect_only_the_first_press(tab, hand, middle_of(tab, opener.label))
}

test "a press outside a dialog spares whatever is behind it, for just half a second" {
  set_time_limit(120s)
  hand = each(Hand.all)
  (address, target) = each(
    ("/", "Build a room"),
    ("/", "Nora right, Aron left"),
    ("/", "Hint"),
    ("/", css("#round-nora .way-up")),
    ("/?build=room", workshop_square(1, 2)),
    ("/?build=room", "Deeper"),
    ("/?build=room", "Jumble"),
  )
  tab = open_quietly(address)
  spot = middle_of(tab, target)
  untouched = tab.screen()
  tab.click("How to play")
  expect_only_the_first_press(tab, hand, spot)
  expect tab.screen() == untouched
  press_at(tab, hand, spot)
  expect tab.screen() != untouched
}

// Closes the help by a click over the button that moves Nora right.
fn open_and_close_the_help() -> BrowserTab {
  tab = open_quietly("/")
  spot = middle_of(tab, css(".pad .way-right"))
  tab.click("How to play")
  click_at(tab, spot)
  tab
}

test "a second press that's let go after the half second does nothing either" {
  tab = open_and_close_the_help()
  wait(450ms)
  tab.pointer_down()
  wait(1s)
  tab.pointer_up()
  expect text_of(tab, "#moves") == "0" and tab.is_focused("How to play")
}

test "a key, or a press somewhere else, counts at once" {
  tab = open_and_close_the_help()
  tab.click(css(".pad .way-right"))
  match each("arrow", "enter", "space", "click") {
    "arrow" => play(tab, "D")
    "click" => tab.click(css(".pad .way-down"))
    key => tab.press_in(css(".pad .way-down"), key)
  }

  expect drawn_twins(tab) == "1,3 hands / 5,3 hands"
}

test "a second click 20 pixels from the first is in the same spot, and one 30 away isn't" {
  (drift, moves) = each((20.0, "0"), (30.0, "1"))
  tab = open_quietly("/")
  button = css(".pad .way-right")
  spot = Spot { ..middle_of(tab, button), x: tab.bounding_box(button).x + 10.0 }
  tab.click("How to play")
  click_at(tab, spot)
  wait(200ms)
  click_at(tab, Spot { ..spot, x: spot.x + drift })
  expect tab.count(css("dialog")) == 0 and text_of(tab, "#moves") == moves
}

test "a swipe from the same spot counts at once" {
  tab = open_quietly("/")
  spot = middle_of(tab, css("#round-nora .way-up"))
  tab.click("How to play")
  tap_at(tab, spot)
  tab.finger_down(css("html"), spot.x, spot.y)
  tab.finger_move(css("html"), spot.x + 100.0, spot.y)
  tab.finger_up()
  expect drawn_twins(tab) == "2,2 hands / 4,2 hands"
}

test "no click waits after a key has closed a dialog or opened a room" {
  tab = open_quietly("/")
  for _ in 0..2 {
    tab.click("Rooms")
    expect tab.count(css("dialog")) == 1
    tab.press(each("escape", "enter"))
    expect tab.count(css("dialog")) == 0
  }
}
