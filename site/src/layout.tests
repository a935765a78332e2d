// How the page fits a phone. The workshop has more in builder_layout.tests.
import test_tabs { css, open_tab }
import ./helpers { open_quietly }

with test_tabs

test "a phone shows the playroom and all of the buttons at once" {
  tab = open_quietly("/?room={each("lets-pretend", "grand-finale")}")
  tab.resize(390, 780)
  tools = tab.bounding_box(css(".tools"))
  expect not tab.overflows_horizontally(css("html")) and tools.y + tools.height <= 780.0

  // A shorter one still shows the buttons that make moves.
  tab.resize(390, 664)
  controls = tab.bounding_box(css(".controls"))
  expect controls.y + controls.height <= 664.0
}

test "the narrowest phone needs no scrolling sideways" {
  tab = open_tab(each("/?plan=N.A-...-n.a&from=home", "/?build=room"))
  tab.resize(320, 640)
  expect not tab.overflows_horizontally(css("html"))
  tab.click("Rooms")
  expect not tab.overflows_horizontally(css("dialog"))
}
