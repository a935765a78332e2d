import test_tabs { css }
import ./helpers { open_quietly, play, text_of }
import ./levels

with test_tabs

test "a hint names the next move of a shortest finish, and goes once a move is made" {
  tab = open_quietly("/?room=lets-pretend")
  tab.click("Hint")
  expect text_of(tab, ".commentary") == "Send Nora left. From here you can finish in 5 moves."
  expect tab.count(css(".suggested")) == 1 and tab.count(css(".way-left.suggested")) == 1
  expect text_of(tab, "#moves") == "0"
  play(tab, "LUL")
  expect tab.count(css(".suggested")) == 0
  tab.press("h")
  expect text_of(tab, ".commentary")
    == "Declare the new mirror. From here you can finish in 2 moves."
}

test "a hint marks its own button and no other, for each of the five moves" {
  (id, moves, advice, button) = each(
    ("lets-pretend", "LULM", "Send Nora up.", ".way-up"),
    ("bump", "DR", "Send Nora right.", ".way-right"),
    ("bump", "DRR", "Send Nora down.", ".way-down"),
    ("lets-pretend", "", "Send Nora left.", ".way-left"),
    ("lets-pretend", "LUL", "Declare the new mirror.", ".declare"),
  )
  tab = open_quietly("/?room={id}")
  play(tab, moves)
  expect tab.count(css(".suggested")) == 0
  tab.click("Hint")
  expect text_of(tab, ".commentary").starts_with(advice)
  expect tab.count(css(".suggested")) == 1 and tab.count(css("{button}.suggested")) == 1
}

test "a hint counts the moves that are left in a room with jacks" {
  tab = open_quietly("/?room=curtain-call")
  play(tab, "LMULL")
  tab.press("h")
  expect text_of(tab, ".commentary")
    == "Declare the new mirror. From here you can finish in 13 moves."
}

test "a hint says when there's no way to finish" {
  tab = open_quietly("/?room=second-thoughts")
  play(tab, "URRM")
  tab.click("Hint")
  expect text_of(tab, ".commentary") == "There's no way to finish from here. Undo, or restart."
  expect tab.count(css(".suggested")) == 0
}

test "following the hints finishes every room on par" {
  set_time_limit(120s)
  listed = levels.all[each(0..levels.all.size)]
  tab = open_quietly("/?room={listed.id}")
  for _ in 0..listed.par {
    tab.click("Hint")
    tab.click(css(".suggested"))
  }

  expect text_of(tab, ".applause p") == "{listed.par} moves, right on par."
    and tab.is_disabled("Hint")
}
