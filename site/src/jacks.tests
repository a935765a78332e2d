import test_tabs { BrowserTab, css, wait }
import ./helpers {
  drawn_squares, drawn_twins, open_quietly, play, play_to_finish, room_of, text_of,
}
import ./model { Floor }

// Their columns and rows, counted from 1.
fn cast_at_start(code: Str) -> List<(Int, Int)> {
  room = room_of(code)
  pretend_jacks(room.plan, room.first_mirror).map(square => (square.x + 1, square.y + 1))
}

test "a jack casts a pretend jack from either side, even onto a mat" {
  expect cast_at_start("N...A-j....-n...a") == [(5, 2)]
  expect cast_at_start("N...A-...j.-n...a") == [(2, 2)]
  expect cast_at_start("N...A-.....-nj.a.") == [(4, 3)]
}

test "a jack casts none from the glass, onto furniture or beyond a wall" {
  expect cast_at_start(each("N.A-.j.-n.a", "N.A-j.t-n.a", "N.A-j.j-n.a", "N.A.-...j-n.a.")) == []
}

test "the pretend jacks are the model's, in a room of each size" {
  (width, height) = (each(3..=7), each(3..=7))
  code = model.jumbled_code(u32(each(0..20)), width, height, jacks: width + height - 4)
  expect cast_at_start(code) == Floor(code).pretend_jacks(Floor(code).start().mirror)
}

fn pretend(tab: BrowserTab) -> List<(Int, Int)> { drawn_squares(tab, ".pretend-jack") }

fn outlined(tab: BrowserTab) -> List<(Int, Int)> { drawn_squares(tab, ".jack-outline") }

test "a pretend jack stops a twin, and an outline shows where a new mirror would put it"
    with test_tabs {
  tab = open_quietly("/?room=seeing-double")
  expect pretend(tab) == [(2, 3)] and outlined(tab) == []
  play(tab, "R")
  expect outlined(tab) == [(3, 3)]
  play(tab, "D")
  expect tab.count(css("#round-nora .blocked.way-down")) == 1
  play(tab, "D")
  expect text_of(tab, ".commentary")
    == "Nora bumps into the pretend jack-in-the-box. Aron tumbles down onto his back."
  expect drawn_twins(tab).starts_with("2,2 back") and outlined(tab) == []
  play(tab, "DD")
  expect text_of(tab, "#moves") == "4"
  play(tab, "L")
  expect text_of(tab, ".applause p") == "5 moves, right on par."
}

test "pretend jacks follow a new mirror, Undo, Redo, a reload and Restart" with test_tabs {
  tab = open_quietly("/?room=seeing-double")
  play(tab, "RDRM")
  expect pretend(tab) == [(3, 3)]
  tab.click("Undo")
  expect pretend(tab) == [(2, 3)]
  tab.click("Redo")
  expect pretend(tab) == [(3, 3)]
  tab.reload()
  expect pretend(tab) == [(3, 3)]
  play(tab, "URD")
  expect text_of(tab, ".commentary")
    == "Nora bumps into her twin. Aron bumps into the pretend jack-in-the-box."
  expect text_of(tab, "#moves") == "6" and drawn_twins(tab) == "3,1 hands / 3,2 feet"
  expect tab.is_visible(css(".declare.offered")) and outlined(tab) == []
  play(tab, "M")
  expect pretend(tab) == []
  tab.click("Restart")
  expect pretend(tab) == [(2, 3)]
}

test "a slide takes a pretend jack off a mat, and the par show puts it back" with test_tabs {
  tab = open_quietly("/?room=scoot-over")
  expect pretend(tab) == [(1, 2)]
  play(tab, "DLU")
  tab.click("Hint")
  expect text_of(tab, ".declare strong") == "Slide the mirror"
  expect text_of(tab, ".commentary")
    == "Declare the new mirror. From here you can finish in 4 moves."
  play(tab, "M")
  expect pretend(tab) == []
  play_to_finish(tab, "URR")
  expect text_of(tab, ".applause p") == "7 moves, right on par."
  tab.click("Watch par")
  expect pretend(tab) == [(1, 2)]
  wait(4s)
  expect pretend(tab) == [] and text_of(tab, "#moves") == "4"
}

test "a new mirror moves every pretend jack at once, even to a starting square" with test_tabs {
  (id, first, moves, last) = each(
    ("doorstop", List.filled(1, (5, 4)), "DDLUM", List.filled(1, (5, 1))),
    ("curtain-call", [(3, 1), (6, 2), (4, 5)], "LMULLMDRUUM", [(3, 3), (6, 5)]),
  )
  tab = open_quietly("/?room={id}")
  expect pretend(tab) == first
  play(tab, moves)
  expect pretend(tab) == last
}

test "of six jacks, only the one whose reflection has a square to itself casts one" with test_tabs {
  tab = open_quietly("/?plan=N.A.j-j.s..-.j...-j.j..-j..na&from=home")
  expect text_of(tab, "#par") == "11" and tab.count(css(".piece-jack")) == 6
  expect pretend(tab) == [(3, 5)]
}
