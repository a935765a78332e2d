import test_tabs { css }
import ./helpers { open_quietly, play, text_of }

with test_tabs

test "the twins stay still while a dialog is open, and go on afterward" {
  tab = open_quietly("/")
  play(tab, "R")
  tab.click(each("Rooms", "How to play"))
  play(tab, "D")
  expect tab.count(css("dialog")) == 1 and text_of(tab, "#moves") == "1"
  tab.press("escape")
  play(tab, "D")
  expect tab.count(css("dialog")) == 0 and text_of(tab, "#moves") == "2"
}
