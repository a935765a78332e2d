import test_tabs { BrowserTab, css }
import ./helpers { drawn_twins, open_quietly, text_of }

with test_tabs

const playroom = css(".stage .playroom")

// This points near a corner of the square, where a slip in the scale would give another square.
fn point_at_square(tab: BrowserTab, x: Int, y: Int) {
  tab.point_at(playroom, F64(x * 100 - 46), F64(y * 100 + 46))
}

fn click_square(tab: BrowserTab, x: Int, y: Int) {
  point_at_square(tab, x, y)
  tab.pointer_down()
  tab.pointer_up()
}

test "a click beside either twin sends that twin there, and one elsewhere does nothing" {
  tab = open_quietly("/")
  click_square(tab, 2, 3)
  expect text_of(tab, "#moves") == "0"
  click_square(tab, 0, 2)
  expect drawn_twins(tab) == "0,2 hands / 4,2 hands"
  click_square(tab, 3, 2)
  expect drawn_twins(tab) == "1,2 back / 3,2 back"
}

test "a right click makes no move" {
  tab = open_quietly("/")
  point_at_square(tab, 0, 2)
  tab.right_click(playroom)
  expect text_of(tab, "#moves") == "0"
}

test "pointing beside a twin shows where each would land" {
  tab = open_quietly("/?room=on-the-slant")
  point_at_square(tab, 2, 3)
  expect tab.count(css(".preview")) == 1
  expect tab.attribute(css("#ghost-aron"), "transform") == "translate(200 300)"
  expect tab.count(css("#ghost-aron [transform*='rotate(180)']")) == 1
  tab.hover(css("h2"))
  expect tab.count(css(".preview")) == 0
}

test "a swipe makes one somersault, however long it is" {
  tab = open_quietly("/")
  tab.finger_down(playroom, 100.0, 100.0)
  tab.finger_move(playroom, 300.0, 140.0)
  tab.finger_up()
  expect drawn_twins(tab) == "1,1 hands / 3,1 hands"
  tab.finger_down(playroom, 100.0, 200.0)
  tab.finger_move(playroom, 90.0, 150.0)
  tab.finger_up()
  expect drawn_twins(tab) == "1,0 back / 3,0 back"
}

test "a swipe that's drawn back, or a pinch, makes no move" {
  tab = open_quietly("/")
  tab.finger_down(playroom, 100.0, 100.0)
  tab.finger_move(playroom, 300.0, 100.0)
  tab.finger_move(playroom, 105.0, 100.0)
  tab.finger_up()
  tab.finger_down(playroom, 100.0, 100.0)
  tab.finger_down(playroom, 150.0, 100.0, finger: 2)
  tab.finger_move(playroom, 350.0, 100.0, finger: 2)
  tab.finger_up(finger: 2)
  tab.finger_up()
  expect text_of(tab, "#moves") == "0"
}

test "a pinch makes no move, even if one finger slides on after the other has lifted" {
  tab = open_quietly("/")
  tab.finger_down(playroom, 100.0, 100.0)
  tab.finger_down(playroom, 150.0, 100.0, finger: 2)
  tab.finger_move(playroom, 350.0, 100.0, finger: 2)
  tab.finger_up(finger: 2)
  tab.finger_move(playroom, 100.0, 200.0)
  tab.finger_up()
  expect text_of(tab, "#moves") == "0"
}

test "a phone shows the playroom and all of the buttons at once" {
  tab = open_quietly("/?room={each("lets-pretend", "grand-finale")}")
  tab.resize(390, 780)
  tools = tab.bounding_box(css(".tools"))
  expect not tab.overflows_horizontally(css("html")) and tools.y + tools.height <= 780.0

  // A shorter one still shows the buttons that make moves.
  tab.resize(390, 664)
  controls = tab.bounding_box(css(".controls"))
  expect controls.y + controls.height <= 664.0
}
