import test_tabs { css, wait }
import ./helpers {
  Spot, choose_room, click_at, drawn_twins, middle_of, open_quietly, play, text_of,
}

with test_tabs

test "a double click on a room, or outside the help, makes no move" {
  gap = each(50ms, 120ms, 250ms)
  tab = open_quietly("/")
  tab.click("Rooms")
  door = middle_of(tab, css("#door-bump"))
  click_at(tab, door)
  wait(gap)
  click_at(tab, door)
  expect text_of(tab, "h2, #moves") == "Bump! | 0" and drawn_twins(tab) == "0,0 feet / 2,0 feet"

  tab.click("How to play")
  outside = Spot { x: 190.0, y: 380.0 }
  click_at(tab, outside)
  wait(gap)
  click_at(tab, outside)
  expect tab.count(css("dialog")) == 0 and text_of(tab, "#moves") == "0"
  play(tab, "DRRD")
  expect tab.is_visible("4 moves, right on par.")
}

test "quick clicks on a move button and on Undo all count" {
  tab = open_quietly("/")
  choose_room(tab, "long-way-round")
  wait(1s)
  for (button, moves, twins) in [
    (css(".pad .way-down"), "2", "1,3 back / 3,3 back"),
    (css(".tools button", text: "Undo"), "0", "1,1 feet / 3,1 feet"),
  ] {
    tab.click(button)
    wait(100ms)
    tab.click(button)
    expect text_of(tab, "#moves") == moves and drawn_twins(tab) == twins
  }
}
