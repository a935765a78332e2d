import test_tabs { open_tab }
import ./helpers { play, text_of }

with test_tabs

test "a room is played to its end with the sound on, through a bump and a new mirror" {
  tab = open_tab("/?room=lets-pretend")
  play(tab, "LULMU")
  expect text_of(tab, ".applause p") == "5 moves, right on par."
}

test "the sound stays off once it's been turned off" {
  tab = open_tab("/")
  expect tab.attribute("Sound", "aria-pressed") == "true"
  tab.click("Sound")
  tab.reload()
  expect tab.attribute("Sound", "aria-pressed") == "false"
}
