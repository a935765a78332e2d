// The workshop's Undo and Redo, which are saved with its room and shared by every tab.
import test_tabs { css }
import ./helpers { drawn_workshop, open_quietly, put, text_of }

with test_tabs

test "one Undo too many loses nothing" {
  tab = open_quietly("/?build=room")
  put(tab, "Sofa", 3, 1)
  tab.click("Jumble")
  tab.click("Undo")
  tab.click("Undo")
  tab.click("Redo")
  expect tab.is_visible("Column 3, row 1: Sofa")
}

test "Undo and Redo reach across Jumble and a reload" {
  tab = open_quietly("/?build=room")
  first = drawn_workshop(tab)
  expect text_of(tab, ".commentary") == "Par is 6, with no new mirror."
  put(tab, "Nora's mat", 2, 5)
  put(tab, "Aron's mat", 4, 5)
  built = drawn_workshop(tab)
  tab.click("Jumble")
  jumbled = drawn_workshop(tab)
  tab.reload()
  expect tab.is_enabled("Undo")
  tab.click("Undo")
  expect drawn_workshop(tab) == built
    and text_of(tab, ".commentary") == "Par is 3, with no new mirror."
  for _ in 0..2 { tab.click("Undo") }
  expect drawn_workshop(tab) == first and tab.is_disabled("Undo")
  tab.reload()
  for _ in 0..3 { tab.click("Redo") }
  expect drawn_workshop(tab) == jumbled and tab.is_disabled("Redo")
}

test "what a wall cut off comes back after the tab has been closed" {
  closed = open_quietly("/?build=room")
  closed.click("Narrower")
  expect text_of(closed, ".commentary") == "Aron's mat needs a square."
  closed.close()
  tab = open_quietly("/?build=room")
  expect tab.is_enabled("Undo")
  tab.click("Undo")
  expect text_of(tab, ".sizes span") == "5 wide | 5 deep"
  expect tab.is_visible("Column 5, row 1: Potted plant")
  expect tab.is_visible("Column 5, row 5: Aron's mat")
  expect text_of(tab, ".commentary") == "Par is 6, with no new mirror."
}

test "two tabs share one Undo and one Redo" {
  (first, second) = (open_quietly("/?build=room"), open_quietly("/?build=room"))
  put(first, "Sofa", 3, 1)
  put(second, "Blocks", 3, 5)
  expect first.is_visible("Column 3, row 5: Blocks") and second.is_visible("Column 3, row 1: Sofa")
  expect first.is_enabled("Undo")
  first.click("Undo")
  for tab in [first, second] {
    expect tab.is_visible("Column 3, row 1: Sofa") and tab.is_visible("Column 3, row 5: Bare floor")
  }

  second.click("Redo")
  for tab in [first, second] {
    expect tab.is_visible("Column 3, row 1: Sofa") and tab.is_visible("Column 3, row 5: Blocks")
  }

  second.click("Undo")
  put(first, "Drum", 1, 3)
  expect first.is_disabled("Redo") and second.is_disabled("Redo")
}

test "Redo can't erase what another tab has built" {
  (first, second) = (open_quietly("/?build=room"), open_quietly("/?build=room"))
  put(first, "Sofa", 3, 1)
  first.click("Undo")
  put(second, "Blocks", 3, 5)
  expect first.is_visible("Column 3, row 5: Blocks") and first.is_disabled("Redo")
}

test "a tab that hasn't yet heard of another's change doesn't erase it" {
  tab = open_quietly("/?build=room")
  narrowed = `"t...-.N.A-..d.-....-n..."`
  changes = `{"earlier":["t...p-.N.A.-..d..-.....-n...a"],"current":` + narrowed + `,"later":[]}`
  tab.store(:local, "pretend-mirror-draft-history", changes, is_heard: false)
  tab.store(:local, "pretend-mirror-draft", narrowed, is_heard: false)

  // The second of these squares is now beyond the wall.
  (column, sofas) = each((3, 1), (5, 0))
  put(tab, "Sofa", column, 1)
  expect tab.count(css(".playroom .piece-sofa")) == sofas
  for _ in 0..sofas { tab.click("Undo") }
  expect text_of(tab, ".sizes span") == "4 wide | 5 deep"
  tab.click("Undo")
  expect text_of(tab, ".sizes span") == "5 wide | 5 deep" and tab.is_disabled("Undo")
}

test "a room that was saved without its changes opens with nothing to undo" {
  tab = open_quietly("/?build=room")
  tab.store(:local, "pretend-mirror-draft", `"....p-.hN.A-.ss.a-....n-kd..."`)
  tab.reload()
  saved = drawn_workshop(tab)
  expect text_of(tab, ".commentary") == "Par is 9, with 2 new mirrors."
  expect tab.is_disabled("Undo") and tab.is_disabled("Redo")
  tab.click("Jumble")
  tab.reload()
  expect tab.is_enabled("Undo")
  tab.click("Undo")
  expect drawn_workshop(tab) == saved and tab.is_disabled("Undo")
}

test "a room and its changes that were saved before there were jacks still open" {
  tab = open_quietly("/?build=room")
  saved = `"sbctd-.N.A.-khup.-.....-n...a"`
  changes = `{"earlier":["N.A-...-n.a"],"current":` + saved + `,"later":["N.A-...-...-n.a"]}`
  tab.store(:local, "pretend-mirror-draft-history", changes)
  tab.store(:local, "pretend-mirror-draft", saved)
  tab.reload()
  expect tab.is_visible("Column 4, row 3: Potted plant")
  tab.click("Undo")
  expect text_of(tab, ".commentary") == "Par is 6, with no new mirror."
  for _ in 0..2 { tab.click("Redo") }
  expect text_of(tab, ".commentary") == "Par is 3, with no new mirror."
}

test "a room whose saved changes can't be read, or are another room's, opens without them" {
  tab = open_quietly("/?build=room")
  put(tab, "Sofa", 3, 1)
  built = drawn_workshop(tab)
  changes = each(
    "[oops",
    `{"earlier":["t...p"],"current":"t.s.p-.N.A.-..d..-.....-n...a","later":[]}`,
    `{"earlier":[],"current":"t.s.p-.N.A.-..d..-.....-n...a","later":["N.A-?..-n.a"]}`,
    `{"earlier":["N.A-...-n.a"],"current":"N.A-.d.-n.a","later":["N.A-.s.-n.a"]}`,
  )
  tab.store(:local, "pretend-mirror-draft-history", changes)
  tab.reload()
  expect drawn_workshop(tab) == built and tab.is_disabled("Undo") and tab.is_disabled("Redo")
  tab.click("Jumble")
  tab.reload()
  tab.click("Undo")
  expect drawn_workshop(tab) == built and tab.is_disabled("Undo")
}

test "a browser that can't save says so, and its Undo and Redo still work" {
  tab = open_quietly("/?build=room")
  tab.set_storage_full(true)
  for label in ["Narrower", "Narrower", "Undo", "Undo", "Redo"] { tab.click(label) }
  expect text_of(tab, ".sizes span") == "4 wide | 5 deep"
  expect tab.screen().contains("couldn't be saved")
  tab.set_storage_full(false)
  tab.click("Redo")
  tab.reload()
  for _ in 0..2 { tab.click("Undo") }
  expect text_of(tab, ".sizes span") == "5 wide | 5 deep"
}
