import test_tabs { BrowserTab, css, wait }
import ./helpers {
  drawn_squares, drawn_twins, open_quietly, play, play_to_finish, text_of, transform_of,
}

with test_tabs

fn signpost(tab: BrowserTab, who: Str, color: Str) -> Text {
  transform_of(tab, "#round-{who} g:has(.way-{color})")
}

test "the first mirror is drawn halfway between the twins" {
  (id, expected) = each(
    ("wallflower", "translate(50 150) rotate(90)"),
    ("still-pond", "translate(200 200) rotate(0)"),
    ("on-the-slant", "translate(150 150) rotate(135)"),
    ("narrow-door", "translate(100 300) rotate(45)"),
  )
  tab = open_quietly("/?room={id}")
  expect transform_of(tab, ".glass") == expected and tab.count(css(".outline")) == 0
}

test "a mirror is offered when the twins line up, and declaring it changes the copying" {
  tab = open_quietly("/?room=lets-pretend")
  play(tab, "LUL")
  expect drawn_twins(tab) == "3,1 feet / 3,2 back"
  expect transform_of(tab, ".outline") == "translate(200 50) rotate(0)"
  expect text_of(tab, ".declare > :not(svg)") == "Declare mirror! | It swaps up and down"
  expect tab.count(css(".declare [transform='rotate(0)'] > .wedge")) == 2

  tab.click(css(".declare"))
  expect transform_of(tab, ".glass") == "translate(200 50) rotate(0)"
  expect tab.count(css(".outline")) == 0 and text_of(tab, "#moves") == "4"
  expect text_of(tab, ".commentary") == "“The mirror's here now!” It swaps up and down."
  expect drawn_twins(tab) == "3,1 feet / 3,2 back"
  tab.click("Nora up, Aron down")
  expect drawn_twins(tab) == "3,1 feet / 3,3 feet"
}

test "asking for a mirror that isn't on offer says why, and costs nothing" {
  tab = open_quietly("/?room=lets-pretend")
  play(tab, "M")
  expect text_of(tab, ".commentary") == "The mirror is already halfway between them."
  play(tab, "LUM")
  expect tab.is_visible("For a new mirror, the twins have to share a row, a column or a diagonal.")
  expect text_of(tab, "#moves") == "2" and tab.count(css(".outline")) == 0
  expect text_of(tab, ".declare strong") == "No new mirror"
}

test "a mirror of the same slant is offered as a slide" {
  tab = open_quietly("/?room=wallflower")
  play(tab, "R")
  expect text_of(tab, ".declare > :not(svg)") == "Slide the mirror | It copies the same way"
  play(tab, "M")
  expect transform_of(tab, ".glass") == "translate(100 150) rotate(90)"
}

test "arrows of one color point the two ways that one button sends the twins" {
  tab = open_quietly("/?room=on-the-slant")
  expect signpost(tab, "nora", "up").starts_with("rotate(0)")
  expect signpost(tab, "aron", "up").starts_with("rotate(90)")
  expect signpost(tab, "nora", "left").starts_with("rotate(270)")
  expect signpost(tab, "aron", "left").starts_with("rotate(180)")
  expect tab.count(css("#round-nora .blocked.way-left")) == 1
  expect tab.count(css("#round-aron .blocked.way-left")) == 0
}

test "each button draws Nora's direction, and Aron's reflection of it" {
  tab = open_quietly("/?room=narrow-door")
  for (nora, aron) in [("up", "left"), ("left", "up"), ("down", "right"), ("right", "down")] {
    expect tab.count(css(".pad .way-{nora} .nora.toward-{nora} + .aron.toward-{aron}")) == 1
  }
}

fn pretend(tab: BrowserTab) -> List<(Int, Int)> { drawn_squares(tab, ".pretend-jack") }

fn outlined(tab: BrowserTab) -> List<(Int, Int)> { drawn_squares(tab, ".jack-outline") }

test "a pretend jack stops a twin, and an outline shows where a new mirror would put it" {
  tab = open_quietly("/?room=seeing-double")
  expect pretend(tab) == [(2, 3)] and outlined(tab) == []
  play(tab, "R")
  expect outlined(tab) == [(3, 3)]
  play(tab, "D")
  expect tab.count(css("#round-nora .blocked.way-down")) == 1
  play(tab, "D")
  expect text_of(tab, ".commentary")
    == "Nora bumps into the pretend jack-in-the-box. Aron tumbles down onto his back."
  expect drawn_twins(tab).starts_with("2,2 back") and outlined(tab) == []
  play(tab, "DD")
  expect text_of(tab, "#moves") == "4"
  play(tab, "L")
  expect text_of(tab, ".applause p") == "5 moves, right on par."
}

test "pretend jacks follow a new mirror, Undo, Redo, a reload and Restart" {
  tab = open_quietly("/?room=seeing-double")
  play(tab, "RDRM")
  expect pretend(tab) == [(3, 3)]
  tab.click("Undo")
  expect pretend(tab) == [(2, 3)]
  tab.click("Redo")
  expect pretend(tab) == [(3, 3)]
  tab.reload()
  expect pretend(tab) == [(3, 3)]
  play(tab, "URD")
  expect text_of(tab, ".commentary")
    == "Nora bumps into her twin. Aron bumps into the pretend jack-in-the-box."
  expect text_of(tab, "#moves") == "6" and drawn_twins(tab) == "3,1 hands / 3,2 feet"
  expect tab.is_visible(css(".declare.offered")) and outlined(tab) == []
  play(tab, "M")
  expect pretend(tab) == []
  tab.click("Restart")
  expect pretend(tab) == [(2, 3)]
}

test "a slide takes a pretend jack off a mat, and the par show puts it back" {
  tab = open_quietly("/?room=scoot-over")
  expect pretend(tab) == [(1, 2)]
  play(tab, "DLU")
  tab.click("Hint")
  expect text_of(tab, ".declare strong") == "Slide the mirror"
  expect text_of(tab, ".commentary")
    == "Declare the new mirror. From here you can finish in 4 moves."
  play(tab, "M")
  expect pretend(tab) == []
  play_to_finish(tab, "URR")
  expect text_of(tab, ".applause p") == "7 moves, right on par."
  tab.click("Watch par")
  expect pretend(tab) == [(1, 2)]
  wait(4s)
  expect pretend(tab) == [] and text_of(tab, "#moves") == "4"
}

test "a new mirror moves every pretend jack at once, even to a starting square" {
  (id, first, moves, last) = each(
    ("doorstop", List.filled(1, (5, 4)), "DDLUM", List.filled(1, (5, 1))),
    ("curtain-call", [(3, 1), (6, 2), (4, 5)], "LMULLMDRUUM", [(3, 3), (6, 5)]),
  )
  tab = open_quietly("/?room={id}")
  expect pretend(tab) == first
  play(tab, moves)
  expect pretend(tab) == last
}

test "of six jacks, only the one whose reflection has a square to itself casts one" {
  tab = open_quietly("/?plan=N.A.j-j.s..-.j...-j.j..-j..na&from=home")
  expect text_of(tab, "#par") == "11" and tab.count(css(".piece-jack")) == 6
  expect pretend(tab) == [(3, 5)]
}

test "no two arrows touch, even between twins who are neighbors" {
  (address, moves) = each(("/?room=grand-finale", "DDLLMDLDDL"), ("/?room=wallflower", ""))
  tab = open_quietly(address)
  play(tab, moves)
  wait(1s)
  boxes = ["nora", "aron"].flat_map(who => {
    ["up", "right", "down", "left"].map(way => tab.bounding_box(css("#round-{who} .way-{way}")))
  })

  for i, one in boxes {
    for other in boxes[..i] {
      across = max(one.x - other.x - other.width, other.x - one.x - one.width)
      down = max(one.y - other.y - other.height, other.y - one.y - one.height)
      expect max(across, down) > 4.0
    }
  }
}
