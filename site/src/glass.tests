import test_tabs { css }
import ./helpers { drawn_twins, open_quietly, play, text_of, transform_of }

with test_tabs

test "the first mirror is drawn halfway between the twins" {
  (id, expected) = each(
    ("wallflower", "translate(50 150) rotate(90)"),
    ("still-pond", "translate(200 200) rotate(0)"),
    ("on-the-slant", "translate(150 150) rotate(135)"),
    ("narrow-door", "translate(100 300) rotate(45)"),
  )
  tab = open_quietly("/?room={id}")
  expect transform_of(tab, ".glass") == expected and tab.count(css(".outline")) == 0
}

test "a mirror is offered when the twins line up, and declaring it changes the copying" {
  tab = open_quietly("/?room=lets-pretend")
  play(tab, "LUL")
  expect drawn_twins(tab) == "3,1 feet / 3,2 back"
  expect transform_of(tab, ".outline") == "translate(200 50) rotate(0)"
  expect text_of(tab, ".declare > :not(svg)") == "Declare mirror! | It swaps up and down"
  expect tab.count(css(".declare [transform='rotate(0)'] > .wedge")) == 2

  tab.click(css(".declare"))
  expect transform_of(tab, ".glass") == "translate(200 50) rotate(0)"
  expect tab.count(css(".outline")) == 0 and text_of(tab, "#moves") == "4"
  expect text_of(tab, ".commentary") == "“The mirror's here now!” It swaps up and down."
  expect drawn_twins(tab) == "3,1 feet / 3,2 back"
  tab.click("Nora up, Aron down")
  expect drawn_twins(tab) == "3,1 feet / 3,3 feet"
}

test "asking for a mirror that isn't on offer says why, and costs nothing" {
  tab = open_quietly("/?room=lets-pretend")
  play(tab, "M")
  expect text_of(tab, ".commentary") == "The mirror is already halfway between them."
  play(tab, "LUM")
  expect tab.is_visible("For a new mirror, the twins have to share a row, a column or a diagonal.")
  expect text_of(tab, "#moves") == "2" and tab.count(css(".outline")) == 0
  expect text_of(tab, ".declare strong") == "No new mirror"
}

test "a mirror of the same slant is offered as a slide" {
  tab = open_quietly("/?room=wallflower")
  play(tab, "R")
  expect text_of(tab, ".declare > :not(svg)") == "Slide the mirror | It copies the same way"
  play(tab, "M")
  expect transform_of(tab, ".glass") == "translate(100 150) rotate(90)"
}

test "each button draws Nora's direction, and Aron's reflection of it" {
  tab = open_quietly("/?room=narrow-door")
  for (nora, aron) in [("up", "left"), ("left", "up"), ("down", "right"), ("right", "down")] {
    expect tab.count(css(".pad .way-{nora} .nora.toward-{nora} + .aron.toward-{aron}")) == 1
  }
}
