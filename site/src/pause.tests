import test_tabs { BrowserTab, css, wait }
import ./helpers { click_here, open_quietly, play, saved_scores, text_of }

with test_tabs

// Between them, these rooms have every button that a finish can show.
table Stage | address: Str                                   | moves: Str {
  first     | "/?room=first-steps"                           | "RDD"
  surprise  | "/?plan=ssn.p-A...N-..a..-.....&from=surprise" | "LULMU"
  homemade  | "/?plan=N.A-...-...-n.a&from=home"             | "DDD"
}

type Ending = move | redo_key | redo_button | undone_restart
type Press = click | tap | enter | space

// Returns a new tab, in which the twins have only just finished.
fn just_finished(stage: Stage, ending: Ending) -> BrowserTab {
  tab = open_quietly(stage.address)
  play(tab, stage.moves)
  if ending == :move { return tab }

  // What's left of the first finish's pause mustn't count toward the second's.
  wait(300ms)
  tab.press(if ending == :undone_restart { "r" } else { "z" })
  match ending {
    :redo_key => tab.press("y")
    :redo_button => tab.click("Redo")
    else => tab.click("Undo")
  }

  tab
}

// These are read from the page, so that a button that's added later is tried too.
fn buttons(stage: Stage, ending: Ending) -> List<Text> {
  tab = just_finished(stage, ending)
  labels = tab.texts(css(".panel button")).filter(label => tab.is_enabled(label))
  expect labels.size >= 4
  tab.close()
  labels
}

fn hold_down(tab: BrowserTab, press: Press, button: Str) {
  match press {
    :click => {
      tab.hover(button)
      tab.pointer_down()
    }
    :tap => tab.finger_down(button, 10.0, 10.0)
    :enter | :space => {
      tab.focus(button)
      tab.key_down(press.name)
    }
  }
}

fn let_go(tab: BrowserTab, press: Press) {
  match press {
    :click => tab.pointer_up()
    :tap => tab.finger_up()
    :enter | :space => tab.key_up(press.name)
  }
}

fn press_once(tab: BrowserTab, press: Press, button: Str) {
  hold_down(tab, press, button)
  let_go(tab, press)
}

fn expect_pause(stage: Stage, ending: Ending, press: Press) {
  for button in buttons(stage, ending) {
    tab = just_finished(stage, ending)
    finish = tab.screen()
    for delay in [0ms, 150ms, 349ms] {
      wait(delay)
      press_once(tab, press, button)
      expect tab.screen() == finish
    }

    wait(1ms)
    expect tab.screen() == finish and tab.is_focused(css(".applause .primary"))
    press_once(tab, press, button)
    expect tab.screen() != finish
    tab.close()
  }
}

test "every button of a finish, and every tool, ignores just the first half second" {
  set_time_limit(120s)
  expect_pause(each(Stage.all), each(Ending.all), each(Press.click, :enter, :space))
}

test "a finger's taps are ignored for just as long" {
  set_time_limit(120s)
  expect_pause(:homemade, :move, :tap)
}

test "a press that begins in the pause is dropped, even if it ends afterward" {
  set_time_limit(120s)
  press = each(Press.all)
  for button in buttons(:homemade, :move) {
    tab = just_finished(:homemade, :move)
    finish = tab.screen()
    wait(450ms)
    hold_down(tab, press, button)
    wait(100ms)
    if press is :enter | :space { tab.key_repeat(press.name) }
    let_go(tab, press)
    wait(1s)
    expect tab.screen() == finish
    tab.close()
  }
}

test "after the pause, a key that's held presses a tool just once" {
  key = each("enter", "space")
  tab = just_finished(:first, :move)
  wait(500ms)
  tab.focus("Undo")
  tab.key_down(key)
  tab.key_repeat(key)
  tab.key_up(key)
  expect text_of(tab, "#moves") == "2"
}

test "the keys, the top of the page and Back never pause, and leaving the finish ends the pause" {
  tab = open_quietly("/?room=bump")
  tab.click("Rooms")
  tab.click(css("#door-first-steps"))
  play(tab, "RDD")
  match each("z", "r", "y", "Rooms", "Build a room", "Back") {
    "z" => tab.press("z")
    "r" => tab.press("r")
    "y" => for key in ["r", "z", "y"] { tab.press(key) }
    "Rooms" => {
      tab.click("Rooms")
      tab.click(css("#door-wallflower"))
    }
    "Build a room" => {
      tab.click("Build a room")
      tab.back()
    }
    else => tab.back()
  }

  expect tab.count(css(".applause")) == 0
  tab.click("Hint")
  expect tab.count(css(".suggested")) == 1
}

test "a dialog that's opened in the pause keeps the focus" {
  tab = just_finished(:first, :move)
  tab.click("Rooms")
  wait(1s)
  expect tab.is_focused(css("#door-first-steps"))
}

test "the end of the par show starts no pause" {
  tab = just_finished(:first, :move)
  wait(500ms)
  tab.click("Watch par")
  if each(true, false) { tab.click("Stop watching") } else { wait(4700ms) }
  expect tab.is_focused("Next room")
  tab.click("Next room")
  expect text_of(tab, "h2") == "The Long Way Round"
}

test "one click too many doesn't take back a finish, whether a move or Redo made it" {
  tab = open_quietly("/?room=the-fort")
  tab.resize(1280, 800)
  play(tab, "UURMRDLMUMLUU")
  tab.hover(css(".pad .way-left"))
  click_here(tab)
  wait(150ms)
  click_here(tab)
  wait(1s)
  expect text_of(tab, "#moves") == "14" and tab.is_visible("14 moves, right on par.")
  expect tab.is_focused("Next room")
  tab.click("Undo")
  expect text_of(tab, "#moves") == "13"
  tab.click("Redo")
  wait(150ms)
  tab.click("Restart")
  wait(1s)
  expect text_of(tab, "#moves") == "14" and tab.is_visible("14 moves, right on par.")
}

test "one Enter too many doesn't open the next room" {
  tab = open_quietly("/")
  play(tab, "RD")
  tab.press_in(css(".pad .way-down"), "enter")
  expect saved_scores(tab) == `{"best":{"first-steps":3}}`
  wait(150ms)
  tab.press("enter")
  wait(1s)
  expect text_of(tab, "h2") == "First Steps" and tab.is_visible("3 moves, right on par.")
  tab.press("enter")
  expect text_of(tab, "h2") == "The Long Way Round"
}

test "Z takes back a finish at once, and the tools then work at once" {
  tab = open_quietly("/")
  play(tab, "RDD")
  tab.press("z")
  expect text_of(tab, "#moves") == "2" and saved_scores(tab) == `{"best":{"first-steps":3}}`
  tab.click("Restart")
  expect text_of(tab, "#moves") == "0"
}
