// Plays long mixed sessions, and after every step compares all that the page shows with the model.
import json
import random
import test_tabs { BrowserTab, css, open_blank_tab, wait }
import ./helpers {
  choose_room, come_back_from, copy_kept_rooms, drawn_squares, drawn_twins, numbers_in,
  open_quietly, play, saved_scores, text_of, transform_of,
}
import ./levels
import ./model { Floor, JackCount, Line, Scene, pose_name, twins_in }
import ./plan { Side }

with test_tabs

table way_name(arrow: (Int, Int)) -> Str {
  (0, -1) => "up"
  (1, 0)  => "right"
  (0, 1)  => "down"
  (-1, 0) => "left"
  else    => panic("that isn't one square")
}

// An arrow is drawn pointing up, and then turned.
table degrees(way: Str) -> Int {
  "up"    => 0
  "right" => 90
  "down"  => 180
  else    => 270
}

// The line that a mirror is drawn along, if it's drawn.
fn drawn_line(tab: BrowserTab, selector: Str) -> Line? {
  if tab.count(css(selector)) == 0 { return none }
  [x, y, turn] = numbers_in(transform_of(tab, selector)) else panic("{selector} isn't a mirror")
  (a, b) = match turn {
    0 => (0, 1)
    45 => (-1, 1)
    90 => (1, 0)
    135 => (1, 1)
    else => panic("no mirror lies at {turn} degrees")
  }

  expect (a * x + b * y) % 50 == 0
  Line { a, b, c: (a * x + b * y) / 50 }
}

fn expect_playroom(tab: BrowserTab, floor: Floor, scene: Scene) {
  expect drawn_twins(tab) == twins_in(scene)
  expect drawn_line(tab, ".glass") == scene.mirror
  expect drawn_squares(tab, ".pretend-jack") == floor.pretend_jacks(scene.mirror)
  if floor.is_won(scene) {
    expect tab.count(css(".outline, .jack-outline, .signpost")) == 0
    return
  }

  expect drawn_line(tab, ".outline") == scene.offer()
  expect drawn_squares(tab, ".jack-outline")
    == (scene.offer().map(line => floor.pretend_jacks(line)) else [])
  for move in model.moves[..4] {
    next = floor.after(scene, move)
    arrow = model.arrow(move)
    for (who, twin, landed, way) in [
      ("nora", scene.nora, next.nora, arrow),
      ("aron", scene.aron, next.aron, scene.mirror.image(arrow)),
    ] {
      round = "#round-{who}[transform='translate({twin.x * 100} {twin.y * 100})']"
      turned = "[transform^='rotate({degrees(way_name(way))})']"
      state = if landed == twin { ".blocked" } else { ":not(.blocked)" }
      expect tab.count(css("{round} > {turned} > .way-{way_name(arrow)}{state}")) == 1
    }
  }
}

fn expect_controls(tab: BrowserTab, scene: Scene) {
  expect text_of(tab, ".twin strong")
    == "Nora, on her {pose_name(scene.nora)} | Aron, on his {pose_name(scene.aron)}"
  for move in model.moves[..4] {
    (nora, aron) = (way_name(model.arrow(move)), way_name(scene.mirror.image(model.arrow(move))))
    button = ".pad .way-{nora}[aria-label='Nora {nora}, Aron {aron}']"
    expect tab.count(css("{button} .nora.toward-{nora} + .aron.toward-{aron}")) == 1
  }

  expect text_of(tab, ".declare strong") == match scene.offer() {
    none => "No new mirror"
    some(line) if (line.a, line.b) == (scene.mirror.a, scene.mirror.b) => "Slide the mirror"
    some(_) => "Declare mirror!"
  }

  expect tab.is_visible(css(".declare.offered")) == (scene.offer() is not none)
}

fn playable_code(seed: u32, width: Side, height: Side, jacks: Int = 0) -> Text {
  var rng = random.new(seed)
  loop {
    code = model.jumbled_code(u32(rng.below(1_000_000)), width, height, jacks)
    if Floor(code).fewest_moves(Floor(code).start()) is not none { return code }
  }
}

test "the twins, mirrors and arrows follow any moves in any room" (
  seed: u32,
  width: Side,
  height: Side,
  jacks: JackCount,
) {
  set_time_limit(120s)
  code = playable_code(seed, width, height, jacks)
  floor = Floor(code)
  tab = open_quietly("/?plan={code}&from=home")
  var scene = floor.start(), rng = random.new(seed)
  for _ in 0..25 {
    move = model.moves[rng.below(model.moves.size)]
    play(tab, move)
    scene = floor.after(scene, move)
    expect_playroom(tab, floor, scene)
    if floor.is_won(scene) { return }
    expect_controls(tab, scene)
  }
}

// The scenes that a routine has been through, starting with the first.
data Trail { scenes: List<Scene> }

fn Trail.new(floor: Floor) -> Trail { Trail { scenes: [floor.start()] } }

fn Trail.moves(self) -> Int { @scenes.size - 1 }

fn Trail.scene(self) -> Scene { @scenes[@moves()] }

// A stay in one room. Only a listed room has an id.
data Stay {
  id: Text?,
  floor: Floor,
  par: Int,
  own: Trail,
  show: Trail? = none,
  undoable: List<Trail> = [],
  redoable: List<Trail> = [],
  hinted: Text? = none,
  // The own routine has changed, and no time has passed since. A finish then ignores its buttons.
  is_fresh: Bool = false,
}

fn Stay.new(id: Text?, floor: Floor) -> Stay {
  par = floor.fewest_moves(floor.start()) else panic("this room has no finish")
  Stay { id, floor, par, own: Trail(floor) }
}

// A later stay in the same room. It goes on from an unfinished routine, whose moves can be undone.
fn Stay.resumed(self) -> Stay {
  var stay = Stay { id: @id, floor: @floor, par: @par, own: Trail(@floor) }
  if @is_won() { return stay }
  for count in 2..=@own.scenes.size { stay.change_to(Trail { scenes: @own.scenes[..count] }) }
  stay
}

fn Stay.is_won(self) -> Bool { @floor.is_won(@own.scene()) }

fn Stay.change_to(edit self, take trail: Trail) {
  @undoable.push(replace(edit @own, trail))
  @redoable.clear()
  @hinted = none
  @is_fresh = true
}

// Each of its methods takes a step on the page, and the same step in the model.
data Session {
  tab: BrowserTab,
  stay: Stay,
  earlier: List<Stay> = [],
  latest_stays: Map<Floor, Stay> = Map(),
  best: Map<Text, Int> = Map(),
  has_seen_a_finish: Bool = false,
}

fn Session.enter(edit self, room: Stay) {
  @latest_stays[@stay.floor] = @stay
  @stay = (@latest_stays.get(room.floor) else room).resumed()
}

// The open room keeps its Undo and Redo only if a later stay would begin just where it is.
fn Session.come_back(edit self, latest: Stay) {
  if latest.resumed().own != @stay.own { @stay = latest.resumed() }
}

fn Session.make(edit self, move: Str) {
  play(@tab, move)
  edit stay = @stay
  if stay.is_won() { return }
  stay.hinted = none
  next = stay.floor.after(stay.own.scene(), move)
  if next != stay.own.scene() { stay.change_to(Trail { scenes: stay.own.scenes + [next] }) }
  if stay.is_won() and stay.id is some(id) {
    @best[id] = min(stay.own.moves(), @best.get(id) else stay.own.moves())
  }
}

fn Session.undo(edit self) {
  @tab.press("z")
  if @stay.show is none and @stay.undoable.pop() is some(trail) {
    @stay.redoable.push(replace(edit @stay.own, trail))
    @stay.hinted = none
    @stay.is_fresh = true
  }
}

fn Session.redo(edit self) {
  @tab.press("y")
  if @stay.show is none and @stay.redoable.pop() is some(trail) {
    @stay.undoable.push(replace(edit @stay.own, trail))
    @stay.hinted = none
    @stay.is_fresh = true
  }
}

fn Session.start_over(edit self) {
  @tab.press("r")
  if @stay.show is none and @stay.own.moves() > 0 { @stay.change_to(Trail(@stay.floor)) }
}

// Where several moves are equally good, the page may choose any of them.
fn Session.hint(edit self) {
  @tab.press("h")
  if @stay.is_won() { return }
  (floor, scene) = (@stay.floor, @stay.own.scene())
  left = floor.fewest_moves(scene) else {
    expect text_of(@tab, ".commentary").starts_with("There's no way to finish")
    return
  }

  expect text_of(@tab, ".commentary").contains("you can finish in {left} move")
  [move] = marked_moves(@tab) else panic("a hint has to mark just one button")
  expect floor.fewest_moves(floor.after(scene, move)) == left - 1
  @stay.hinted = move
}

fn marked_moves(tab: BrowserTab) -> List<Text> {
  model.moves.filter(move => {
    button = if move == "M" { ".declare" } else { ".way-{way_name(model.arrow(move))}" }
    tab.count(css("{button}.suggested")) > 0
  })
}

fn Session.follow_hints(edit self) {
  loop {
    @hint()
    move = copy @stay.hinted else return
    @make(move)
    @expect_page()
  }
}

fn Session.start_or_stop_show(edit self) {
  if @stay.show is not none {
    @tab.click("Stop watching")
    @stay.show = none
  } else if @stay.is_won() {
    if @stay.is_fresh {
      @tab.click("Watch par")
      wait(500ms)
      @stay.is_fresh = false
      @expect_page()
    }

    @tab.click("Watch par")
    @stay.show = Trail(@stay.floor)
  }
}

// Only the show moves on by itself. It has to keep to the rules, and finish on par.
fn Session.let_time_pass(edit self) {
  floor = @stay.floor
  @stay.is_fresh = false
  shown = @stay.show.take() else return wait(3s)
  if floor.is_won(shown.scene()) { return wait(2s) }

  wait(900ms)
  drawn = (drawn_twins(@tab), drawn_line(@tab, ".glass"))
  allowed = model.moves.map(move => floor.after(shown.scene(), move))
  next = allowed.first_where(scene => (twins_in(scene), some(scene.mirror)) == drawn)
    else panic("the show made a move that the rules don't allow")
  expect floor.is_won(next) == (shown.moves() + 1 == @stay.par)
  @stay.show = Trail { scenes: shown.scenes + [next] }
}

fn Session.choose_room(edit self, level: levels.Level) {
  choose_room(@tab, level.id)
  if @stay.id == level.id { return @come_back(copy @stay) }
  @earlier.push(@stay)
  @enter(Stay(level.id, Floor(level.room.plan.code())))
}

fn Session.go_back(edit self) {
  left = @earlier.pop() else return
  @tab.back()
  @enter(left)
}

fn Session.look_in_at_workshop(edit self) {
  @tab.click("Build a room")
  @tab.back()
  @stay.show = none
  @stay.hinted = none
  @stay.is_fresh = false
  @come_back(copy @stay)
}

fn Session.slip_back_and_forward(edit self) {
  left = copy @earlier.last() else return
  here = copy @stay
  @tab.back()
  @enter(left)
  @expect_page()
  @tab.forward()
  @enter(here)
}

// The page is loaded again and played, and then Back brings this load back as it was.
fn Session.play_in_a_later_load(edit self, edit rng: random.Rng) {
  tab = open_blank_tab(browser: "laptop")
  copy_kept_rooms(@tab, tab)
  tab.visit(@tab.address())
  var later = Session { tab, stay: @stay.resumed(), latest_stays: @latest_stays, best: @best }
  for _ in 0..rng.below(6) { later.take_any_step(edit rng) }
  come_back_from(@tab, tab)

  @best = later.best
  @latest_stays = later.latest_stays
  @latest_stays[later.stay.floor] = later.stay
  latest = copy @latest_stays[@stay.floor]
  if later.has_seen_a_finish { @stay = latest.resumed() } else { @come_back(latest) }
  @has_seen_a_finish = @has_seen_a_finish or later.has_seen_a_finish
}

fn Session.reload(edit self) {
  @tab.reload()
  @stay = @stay.resumed()
}

fn Session.expect_page(self) {
  (tab, stay) = (@tab, @stay)
  drawn = stay.show else stay.own
  expect_playroom(tab, stay.floor, drawn.scene())
  expect text_of(tab, "#moves, #par") == "{drawn.moves()} | {stay.par}"
  expect marked_moves(tab).join("") == (stay.hinted else "")
  expect (saved_scores(tab) else `{"best":{}}`) == `{"best":` + json.encode(@best) + `}`
  if stay.show is not none {
    expect tab.is_visible("Stop watching") and tab.count(css(".controls, .tools, .applause")) == 0
    return
  }

  expect tab.is_disabled("Undo") == stay.undoable.is_empty()
  expect tab.is_disabled("Redo") == stay.redoable.is_empty()
  expect tab.is_disabled("Restart") == (drawn.moves() == 0)
  if not stay.is_won() { return expect_controls(tab, drawn.scene()) }

  over = drawn.moves() - stay.par
  stars = if over == 0 { 3 } else if over <= 3 or 2 * over <= stay.par { 2 } else { 1 }
  expect tab.count(css(".applause .earned")) == stars
}

// These are weighted so that a session gets to finishes and shows before it leaves their room.
fn Session.take_any_step(edit self, edit rng: random.Rng) {
  match rng.below(44) {
    0..=11 => @make(model.moves[rng.below(model.moves.size)])
    12..=15 => @undo()
    16..=19 => @redo()
    20 => @start_over()
    21..=23 => @hint()
    24..=26 => @follow_hints()
    27..=32 => @start_or_stop_show()
    33..=35 => for _ in 0..=rng.below(if @stay.show is none { 1 } else { 2 * @stay.par }) {
      @let_time_pass()
      @expect_page()
    }
    36 => @choose_room(levels.all[rng.below(levels.all.size)])
    37 => @go_back()
    38 => @look_in_at_workshop()
    39 => if @stay.id is some(id) and levels.find(id) is some(level) { @choose_room(level) }
    40 => @slip_back_and_forward()
    41 | 42 => @play_in_a_later_load(edit rng)
    else => @reload()
  }

  if @stay.is_won() { @has_seen_a_finish = true }
}

fn play_session(address: Str, stay: Stay, seed: u32) {
  var session = Session { tab: open_quietly(address), stay }, rng = random.new(seed)
  for _ in 0..80 {
    session.take_any_step(edit rng)
    session.expect_page()
  }
}

test "the page follows any mix of steps, from each listed room" {
  set_time_limit(480s)
  level = levels.all[each(0..levels.all.size)]
  stay = Stay(level.id, Floor(level.room.plan.code()))
  play_session("/?room={level.id}", stay, u32(level.number()))
}

test "the page follows any mix of steps, from a homemade room" {
  set_time_limit(120s)
  (side, jacks) = each((3, 0), (4, 0), (5, 0), (6, 0), (7, 0), (4, 3), (7, 2))
  seed = u32(100 + side)
  code = playable_code(seed, side, 10 - side, jacks)
  play_session("/?plan={code}&from=home", Stay(none, Floor(code)), seed)
}
