import test_tabs { css }
import ./helpers {
  drawn_squares, drawn_twins, open_quietly, open_workshop_with, put, text_of, workshop_square,
}

with test_tabs

test "a room is built, given its par, played, and found again by Back" {
  tab = open_quietly("/")
  tab.click("Build a room")
  put(tab, "Nora's mat", 2, 5)
  put(tab, "Aron's mat", 4, 5)
  expect text_of(tab, ".commentary") == "Par is 3, with no new mirror."
  tab.click("Play this room")
  expect drawn_twins(tab) == "2,2 feet / 4,2 feet" and text_of(tab, "#par") == "3"
  tab.back()
  tab.reload()
  expect tab.is_visible("Column 2, row 5: Nora's mat")
    and tab.count(css(".playroom .piece-nora_mat")) == 1
}

test "the par of a room that needs mirrors says how many" {
  tab = open_quietly("/?build=room")
  tab.store(:local, "pretend-mirror-draft", `"....p-.hN.A-.ss.a-....n-kd..."`)
  expect text_of(tab, ".commentary") == "Par is 9, with 2 new mirrors."
}

test "a room that can't be played says why" {
  tab = open_quietly("/?build=room")
  put(tab, "Aron", 4, 3)
  expect tab.is_visible("The twins have to start on the same row, column or diagonal.")
  expect tab.is_disabled("Play this room")
  tab.click("Undo")
  expect not tab.is_disabled("Play this room")
  put(tab, "Sofa", 1, 4)
  put(tab, "Sofa", 2, 5)
  expect tab.is_visible("There's no way to finish this room yet. Try moving something.")
  expect tab.is_disabled("Play this room")
  put(tab, "Bare floor", 2, 2)
  expect tab.is_visible("Nora needs a square.")
}

test "a saved plan with two Noras has no mirror until she's put on one square" {
  tab = open_workshop_with("ssn.p-AN..N-..a..-.....")
  expect text_of(tab, ".commentary") == "Nora is on more than one square."
  expect tab.count(css(".glass")) == 0 and tab.is_disabled("Play this room")
  put(tab, "Nora", 5, 2)
  expect tab.is_visible("Column 2, row 2: Bare floor") and tab.count(css(".glass")) == 1
  expect text_of(tab, ".commentary") == "Par is 5, with 1 new mirror."
}

test "the same furniture put down twice is taken away, by the keyboard too" {
  tab = open_quietly("/?build=room")
  put(tab, "Drum", 3, 3)
  expect tab.is_visible("Column 3, row 3: Bare floor")
  tab.press_in(workshop_square(3, 3), "enter")
  expect tab.is_visible("Column 3, row 3: Drum")
}

test "the walls move between 3 and 7 squares apart, and Undo brings back what they cut off" {
  tab = open_quietly("/?build=room")
  for label in ["Narrower", "Narrower", "Deeper", "Deeper"] { tab.click(label) }
  expect tab.count(css(".floor")) == 21 and text_of(tab, ".sizes span") == "3 wide | 7 deep"
  expect tab.is_disabled("Narrower") and tab.is_disabled("Deeper")
  expect tab.is_visible("Aron needs a square.")
  for _ in 0..4 { tab.click("Undo") }
  expect tab.is_visible("Column 5, row 5: Aron's mat") and tab.is_disabled("Undo")
}

test "a jack is put down and taken away like other furniture" {
  tab = open_quietly("/?build=room")
  put(tab, "Jack-in-the-box", 3, 1)
  tab.reload()
  expect tab.name_of(workshop_square(3, 1)) == "Column 3, row 1: Jack-in-the-box"
  expect tab.count(css(".playroom .piece-jack")) == 1
  put(tab, "Jack-in-the-box", 3, 1)
  expect tab.count(css(".playroom .piece-jack")) == 0
}

test "the workshop draws the first mirror's pretend jacks, and its par allows for them" {
  tab = open_quietly("/?build=room")
  put(tab, "Jack-in-the-box", 2, 3)
  expect drawn_squares(tab, ".pretend-jack") == [(4, 3)]
  expect tab.is_visible("Column 4, row 3: Bare floor, with a pretend jack-in-the-box")
  expect text_of(tab, ".commentary").starts_with("Par is 6,")
  put(tab, "Drum", 1, 4)
  expect text_of(tab, ".commentary").starts_with("Par is 19,")
  put(tab, "Jack-in-the-box", 1, 4)
  expect drawn_squares(tab, ".pretend-jack") == [(4, 3), (5, 4)]
  expect tab.is_visible("There's no way to finish this room yet. Try moving something.")
  tab.reload()
  tab.click("Undo")
  expect text_of(tab, ".commentary").starts_with("Par is 19,")
  tab.click("Play this room")
  expect text_of(tab, "#par") == "19"
}

test "a plan that has no first mirror has no pretend jacks" {
  tab = open_quietly("/?build=room")
  put(tab, "Jack-in-the-box", 2, 3)
  expect tab.count(css(".glass, .pretend-jack")) == 2
  put(tab, "Aron", 4, 3)
  expect tab.count(css(".glass, .pretend-jack")) == 0
}

test "the largest room with a jack and no finish gets its verdict" {
  set_time_limit(120s)
  tab = open_quietly("/?build=room")
  tab.store(
    :local,
    "pretend-mirror-draft",
    `"ns.....-s......-.......-..N.A..-.......-.......-......a"`,
  )
  put(tab, "Jack-in-the-box", 4, 6)
  expect tab.is_visible("Column 4, row 6: Jack-in-the-box")
  expect tab.is_visible("There's no way to finish this room yet. Try moving something.")
}

test "that verdict stands however often the jack is put down and taken away" {
  set_time_limit(240s)
  tab = open_workshop_with("ns.....-s......-.......-..N.A..-.......-.......-......a")
  tab.click("Jack-in-the-box")
  for click in 1..=16 {
    tab.click(workshop_square(4, 6))
    expect tab.is_visible("Column 4, row 6: Jack-in-the-box") == (click % 2 == 1)
    expect tab.is_visible("There's no way to finish this room yet. Try moving something.")
  }
}

test "a jack can lower the largest room's par" {
  tab = open_workshop_with(".s.....-.......-.......-..N.A..-.......-n......-......a")
  expect text_of(tab, ".commentary") == "Par is 25, with no new mirror."
  put(tab, "Jack-in-the-box", 4, 6)
  expect text_of(tab, ".commentary") == "Par is 15, with no new mirror."
}

test "Jumble makes a room that can be played" {
  tab = open_quietly("/?build=room")
  tab.click("Jumble")
  expect tab.count(css(".floor")) == 30 and not tab.is_disabled("Play this room")
}
