// How the workshop fits each screen, and that its buttons stay put.
import test_tabs { BrowserTab, css, wait }
import ./helpers { Spot, drawn_workshop, middle_of, open_quietly, put, tap_at, text_of }
import ./plan { Tile }

with test_tabs

test "the workshop's tip tells of keeping a place, and fits a phone" {
  tab = open_quietly("/?build=room")
  tab.resize(each(320, 390), 800)
  expect text_of(tab, ".tip").contains("to a friend. After a change, you keep your place")
  expect not tab.overflows_horizontally(css("html"))
  expect not tab.bounding_box(css(".tip")).overlaps(tab.bounding_box(css(".scene")))
  toybox = tab.bounding_box(css(".toybox"))
  expect toybox.y + toybox.height <= 800.0
}

test "the toybox has three full rows, on a phone too" {
  tab = open_quietly("/?build=room")
  tab.resize(each(320, 390, 1280), 800)
  tops = Tile.all.map(tile => tab.bounding_box(tile.label).y)
  expect Set.of(tops.map(top => top.to_fixed(0))).size == 3
  expect tops.all(top => tops.count(other => other == top) == 5)
}

fn scroll_to_the_buttons(tab: BrowserTab) { tab.hover("Play this room") }

fn tap_slowly(tab: BrowserTab, spot: Spot, times: Int) {
  for _ in 0..times {
    tap_at(tab, spot)
    wait(700ms)
  }
}

test "one tap too many where Undo was loses nothing" {
  set_time_limit(120s)
  (width, height) = each((390, 844), (412, 915), (768, 1024), (390, 664), (1280, 800))
  tab = open_quietly("/?build=room", touch_screen: (width, height))
  first = drawn_workshop(tab)
  tab.tap("Wider")
  put(tab, "Sofa", 6, 3)
  put(tab, "Drum", 1, 3)
  built = drawn_workshop(tab)
  scroll_to_the_buttons(tab)
  tap_slowly(tab, Spot { ..middle_of(tab, "Undo"), x: tab.bounding_box("Undo").x + 18.0 }, 4)
  expect text_of(tab, ".sizes span") == "5 wide | 5 deep" and drawn_workshop(tab) == first
  for _ in 0..3 { tab.tap("Redo") }
  expect text_of(tab, ".sizes span") == "6 wide | 5 deep" and drawn_workshop(tab) == built
}

test "a second tap where Wider, Shallower or Jumble was presses it again" {
  set_time_limit(120s)
  tab = open_quietly("/?build=room", touch_screen: (412, 915))
  scroll_to_the_buttons(tab)
  for label in ["Wider", "Shallower"] { tap_slowly(tab, middle_of(tab, label), 2) }
  expect text_of(tab, ".sizes span") == "7 wide | 3 deep"
  built = drawn_workshop(tab)
  tap_slowly(tab, middle_of(tab, "Jumble"), 2)
  expect text_of(tab, "h2") == "Build a room"
  for _ in 0..2 { tab.tap("Undo") }
  expect drawn_workshop(tab) == built
}

// A walk through every size from 3 by 3 to 7 by 7, on which the verdict changes too.
fn tour_of_sizes() -> List<Text> {
  var labels: List<Text> = ["Jumble", "Undo", "Redo", "Undo", "Wider", "Wider", "Deeper", "Deeper"]
  for row in 0..5 {
    if row > 0 { labels.push("Shallower") }
    for _ in 0..4 {
      labels.push(if row % 2 == 0 { "Narrower" } else { "Wider" })
    }
  }

  labels + ["Jumble", "Undo", "Redo"]
}

// A button shrinks a little about its middle while it's pressed. Layout goes by 64ths of a pixel,
// so a middle is a whole number of 128ths.
fn middles_of_buttons(tab: BrowserTab) -> List<(F64, F64)> {
  tab.bounding_boxes(css(".panel button")).map(
    box => ((128.0 * box.x + 64.0 * box.width).round(), (128.0 * box.y + 64.0 * box.height).round())
  )
}

test "no button of the workshop moves when one is pressed, on any screen" {
  set_time_limit(240s)
  (width, height) = each(
    (412, 1400),
    (390, 844),
    (320, 568),
    (280, 480),
    (768, 1024),
    (844, 390),
    (820, 560),
    (1280, 800),
  )
  tab = open_quietly("/?build=room", touch_screen: (width, height))

  // At its foot, a page that gets shorter has to scroll, which moves the buttons too.
  tab.scroll_by(css(".heading"), 0.0, 2000.0)
  middles = middles_of_buttons(tab)
  for label in tour_of_sizes() {
    tap_at(tab, middle_of(tab, label))
    expect middles_of_buttons(tab) == middles

    // Nor is that done by letting one part run over another.
    [floor, verdict, panel] = tab.bounding_boxes(css(".playroom, .commentary, .panel"))
      else panic("a part of the workshop is missing")
    expect not (floor.overlaps(verdict) or floor.overlaps(panel) or verdict.overlaps(panel))
  }

  tab.tap("Undo")
  expect text_of(tab, ".sizes span") == "3 wide | 3 deep"
}
