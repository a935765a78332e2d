import test_tabs { css, open_tab }
import ./helpers { open_quietly, text_of }

with test_tabs

test "a first room goes just as README.md shows" {
  tab = open_quietly("/")
  expect text_of(tab, "h2") == "First Steps"
  for (key, words) in [
    ("right", "Nora tumbles right onto her hands. Aron tumbles left onto his hands."),
    ("down", "Nora tumbles down onto her back. Aron tumbles down onto his back."),
    ("down", "Both twins are upright on their own mats!"),
  ] {
    tab.press(key)
    expect text_of(tab, ".commentary") == words
  }

  expect tab.is_visible("3 moves, right on par.") and tab.count(css(".applause .earned")) == 3
  expect tab.is_visible("Next room") and tab.is_visible("Watch par")
}

test "nothing that's clicked or pressed at random breaks the page" {
  set_time_limit(120s)
  open_tab(each("/?room=lets-pretend", "/?build=room")).run_random_steps(40)
}
