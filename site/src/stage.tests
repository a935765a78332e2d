import test_tabs { BrowserTab, css, wait }
import ./helpers { drawn_twins, open_quietly, play, text_of, transform_of }

with test_tabs

test "the room is drawn from its plan" {
  tab = open_quietly("/?room=grand-finale")
  expect tab.count(css(".floor")) == 49 and tab.count(css(".piece-sofa")) == 5
  expect tab.count(css("[transform='translate(100 200)'] > .piece-nora_mat")) == 1
  expect tab.count(css("[transform='translate(200 200)'] > .piece-aron_mat")) == 1
  expect drawn_twins(tab) == "7,2 feet / 5,2 feet"
  expect text_of(tab, "#par") == "22"
}

test "a key or a button somersaults Nora, and Aron mirrors her" {
  tab = open_quietly("/")
  tab.press("right")
  expect drawn_twins(tab) == "2,2 hands / 4,2 hands"
  tab.click("Nora down, Aron down")
  expect drawn_twins(tab) == "2,3 back / 4,3 back"
  expect text_of(tab, "#moves") == "2"
}

test "a twin who bumps into furniture stays put, and the same way up" {
  tab = open_quietly("/?room=bump")
  play(tab, "D")
  expect drawn_twins(tab) == "1,2 hands / 3,1 feet"
  expect tab.count(css("#nora .tumbling")) == 1 and tab.count(css("#aron .bumping")) == 1
  expect text_of(tab, ".commentary")
    == "Nora tumbles down onto her hands. Aron bumps into the teddy bear."
  expect text_of(tab, ".twin strong") == "Nora, on her hands | Aron, on his feet"
  expect text_of(tab, ".twin small") == "Upright in 2 more | Upright"
  expect tab.count(css(".twin.nora .current [transform*='rotate(180)']")) == 1
  expect tab.count(css(".twin.aron .current [transform*='rotate(0)']")) == 1
}

test "a move that neither twin completes isn't counted" {
  tab = open_quietly("/?room=bump")
  play(tab, "U")
  expect text_of(tab, ".commentary") == "Nora bumps into the wall. Aron bumps into the wall."
  play(tab, "R")
  expect text_of(tab, ".commentary") == "Nora bumps into her twin. Aron bumps into his twin."
  expect text_of(tab, "#moves") == "0" and drawn_twins(tab) == "1,1 feet / 3,1 feet"
}

test "a screen reader is told where everything is" {
  tab = open_quietly("/?plan=N.A.-.t..-....-n.a.&from=home")
  expect tab.attribute(css(".stage .playroom"), "aria-label")
    == "A playroom of 4 columns and 4 rows. Teddy bear at column 2, row 2. Nora's mat at column 1, row 4. Aron's mat at column 3, row 4."
  play(tab, "D")
  expect text_of(tab, ".twin .sr-only") == "Column 1, row 2 | Column 3, row 2"
}

test "a screen reader is told of jacks, pretend jacks and outlines" {
  tab = open_quietly("/?room=seeing-double")
  pretend = "Aron's mat at column 5, row 4. Pretend jack-in-the-box at column 2, row 3."
  words = tab.name_of(css(".stage .playroom"))
  expect words.contains(" Jack-in-the-box at column 4, row 3. ") and words.ends_with(pretend)
  play(tab, "R")
  expect tab.name_of(css(".stage .playroom"))
    == words + " The new mirror would put a pretend jack-in-the-box at column 3, row 3."
}

fn signpost(tab: BrowserTab, who: Str, color: Str) -> Text {
  transform_of(tab, "#round-{who} g:has(.way-{color})")
}

test "arrows of one color point the two ways that one button sends the twins" {
  tab = open_quietly("/?room=on-the-slant")
  expect signpost(tab, "nora", "up").starts_with("rotate(0)")
  expect signpost(tab, "aron", "up").starts_with("rotate(90)")
  expect signpost(tab, "nora", "left").starts_with("rotate(270)")
  expect signpost(tab, "aron", "left").starts_with("rotate(180)")
  expect tab.count(css("#round-nora .blocked.way-left")) == 1
  expect tab.count(css("#round-aron .blocked.way-left")) == 0
}

test "no two arrows touch, even between twins who are neighbors" {
  (address, moves) = each(("/?room=grand-finale", "DDLLMDLDDL"), ("/?room=wallflower", ""))
  tab = open_quietly(address)
  play(tab, moves)
  wait(1s)
  boxes = ["nora", "aron"].flat_map(who => {
    ["up", "right", "down", "left"].map(way => tab.bounding_box(css("#round-{who} .way-{way}")))
  })

  for i, one in boxes {
    for other in boxes[..i] {
      across = max(one.x - other.x - other.width, other.x - one.x - one.width)
      down = max(one.y - other.y - other.height, other.y - one.y - one.height)
      expect max(across, down) > 4.0
    }
  }
}
