import test_tabs { css }
import ./helpers { open_quietly }

with test_tabs

test "the help shows what each mirror does" {
  tab = open_quietly("/")
  tab.click("How to play")
  expect tab.texts(css("figcaption")) == [
    "This swaps left and right.",
    "This swaps up and down.",
    "This swaps up with right, and down with left.",
    "This swaps up with left, and down with right.",
  ]
}

test "the help explains pretend jacks, and shows one" {
  tab = open_quietly("/")
  tab.click("How to play")
  expect tab.is_visible("The jack-in-the-box") and tab.has_text(css("dialog"), "pretend jack")
  expect tab.count(css("dialog .piece-jack")) == 1 and tab.count(css("dialog .pretend-jack")) == 1
}
