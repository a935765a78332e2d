// Plays long mixed sessions, and after every step compares all that the page shows with the model.
import json
import random
import test_tabs { BrowserTab, css, wait }
import ./helpers { drawn_twins, open_quietly, play, saved_scores, text_of }
import ./levels
import ./model { Floor, Line, Scene, Tumbler }
import ./plan { Side }

with test_tabs

table way_name(arrow: (Int, Int)) -> Str {
  (0, -1) => "up"
  (1, 0)  => "right"
  (0, 1)  => "down"
  (-1, 0) => "left"
  else    => panic("that isn't one square")
}

// An arrow is drawn pointing up, and then turned.
table degrees(way: Str) -> Int {
  "up"    => 0
  "right" => 90
  "down"  => 180
  else    => 270
}

fn pose_name(twin: Tumbler) -> Text { ["feet", "hands", "back"][twin.turns] }

fn twins_in(scene: Scene) -> Text {
  [scene.nora, scene.aron].map(twin => "{twin.x},{twin.y} {pose_name(twin)}").join(" / ")
}

fn transform(tab: BrowserTab, selector: Str) -> Text {
  tab.attribute(css(selector), "transform") else panic("{selector} has no transform")
}

// The line that a mirror is drawn along, if it's drawn.
fn drawn_line(tab: BrowserTab, selector: Str) -> Line? {
  if tab.count(css(selector)) == 0 { return none }
  words = transform(tab, selector).replace("(", " ").replace(")", " ")
  [x, y, turn] =
    words.words().list().filter_map(word => word.to_int()) else panic("can't read {words}")
  (a, b) = match turn {
    0 => (0, 1)
    45 => (-1, 1)
    90 => (1, 0)
    135 => (1, 1)
    else => panic("no mirror lies at {turn} degrees")
  }

  expect (a * x + b * y) % 50 == 0
  Line { a, b, c: (a * x + b * y) / 50 }
}

fn expect_playroom(tab: BrowserTab, floor: Floor, scene: Scene) {
  expect drawn_twins(tab) == twins_in(scene)
  expect drawn_line(tab, ".glass") == scene.mirror
  if floor.is_won(scene) {
    expect tab.count(css(".outline, .signpost")) == 0
    return
  }

  expect drawn_line(tab, ".outline") == scene.offer()
  for move in model.moves[..4] {
    next = floor.after(scene, move)
    arrow = model.arrow(move)
    for (who, twin, landed, way) in [
      ("nora", scene.nora, next.nora, arrow),
      ("aron", scene.aron, next.aron, scene.mirror.image(arrow)),
    ] {
      round = "#round-{who}[transform='translate({twin.x * 100} {twin.y * 100})']"
      turned = "[transform^='rotate({degrees(way_name(way))})']"
      state = if landed == twin { ".blocked" } else { ":not(.blocked)" }
      expect tab.count(css("{round} > {turned} > .way-{way_name(arrow)}{state}")) == 1
    }
  }
}

fn expect_controls(tab: BrowserTab, scene: Scene) {
  expect text_of(tab, ".twin strong")
    == "Nora, on her {pose_name(scene.nora)} | Aron, on his {pose_name(scene.aron)}"
  for move in model.moves[..4] {
    (nora, aron) = (way_name(model.arrow(move)), way_name(scene.mirror.image(model.arrow(move))))
    button = ".pad .way-{nora}[aria-label='Nora {nora}, Aron {aron}']"
    expect tab.count(css("{button} .nora.toward-{nora} + .aron.toward-{aron}")) == 1
  }

  expect text_of(tab, ".declare strong") == match scene.offer() {
    none => "No new mirror"
    some(line) if (line.a, line.b) == (scene.mirror.a, scene.mirror.b) => "Slide the mirror"
    some(_) => "Declare mirror!"
  }

  expect tab.is_visible(css(".declare.offered")) == (scene.offer() is not none)
}

fn playable_code(seed: u32, width: Side, height: Side) -> Text {
  var rng = random.new(seed)
  loop {
    code = model.jumbled_code(u32(rng.below(1_000_000)), width, height)
    if Floor(code).fewest_moves(Floor(code).start()) is not none { return code }
  }
}

test "the twins, mirrors and arrows follow any moves in any room" (
  seed: u32,
  width: Side,
  height: Side,
) {
  set_time_limit(120s)
  code = playable_code(seed, width, height)
  floor = Floor(code)
  tab = open_quietly("/?plan={code}&from=home")
  var scene = floor.start(), rng = random.new(seed)
  for _ in 0..25 {
    move = model.moves[rng.below(model.moves.size)]
    play(tab, move)
    scene = floor.after(scene, move)
    expect_playroom(tab, floor, scene)
    if floor.is_won(scene) { return }
    expect_controls(tab, scene)
  }
}
