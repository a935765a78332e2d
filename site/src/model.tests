// The rules again, written plainly from README.md, for other tests to compare the game with. It
// works on a plan's letters, and mustn't call the game's code, or one slip would be in both.
import random

// Up, right, down, left, and declare a mirror.
pub const moves: List<Text> = ["U", "R", "D", "L", "M"]

pub table arrow(move: Str) -> (Int, Int) {
  "U"  => (0, -1)
  "R"  => (1, 0)
  "D"  => (0, 1)
  "L"  => (-1, 0)
  else => panic("{move} isn't a somersault")
}

// `turns` counts the somersaults since the twin was last upright.
pub data Tumbler { x: Int, y: Int, turns: Int = 0 }

// The points where `a * x + b * y` is half of `c`.
pub data Line { a: Int, b: Int, c: Int }

pub data Scene { nora: Tumbler, aron: Tumbler, mirror: Line }

pub fn pose_name(twin: Tumbler) -> Text { ["feet", "hands", "back"][twin.turns] }

// As `helpers.drawn_twins` reads them from the page.
pub fn twins_in(scene: Scene) -> Text {
  [scene.nora, scene.aron].map(twin => "{twin.x + 1},{twin.y + 1} {pose_name(twin)}").join(" / ")
}

pub data Floor { rows: List<Text> }

pub fn Floor.new(code: Str) -> Floor { Floor { rows: code.split('-').map(row => "{row}") } }

fn Floor.upright_on(self, letter: u8) -> Tumbler {
  for y, row in @rows {
    if row.find(letter) is some(x) { return Tumbler { x, y } }
  }

  panic("there's no {Char(letter)}")
}

fn Floor.letter_at(self, x: Int, y: Int) -> u8? { (try @rows.get(y)).bytes.get(x) }

fn Floor.is_bare(self, x: Int, y: Int) -> Bool {
  @letter_at(x, y) is some('.' | 'N' | 'A' | 'n' | 'a')
}

fn Floor.has_room_for(self, twin: Tumbler, mirror: Line) -> Bool {
  (x, y) = mirror.opposite(twin.x, twin.y)
  @is_bare(twin.x, twin.y) and @letter_at(x, y) is not some('j')
}

// Their columns and rows, counted from 1, in reading order.
pub fn Floor.pretend_jacks(self, mirror: Line) -> List<(Int, Int)> {
  var cast = List<(Int, Int)>()
  for jack_y, row in @rows {
    for jack_x, letter in row.bytes {
      (x, y) = mirror.opposite(jack_x, jack_y)
      if letter == 'j' and @is_bare(x, y) { cast.push((x + 1, y + 1)) }
    }
  }

  cast.sorted_by(square => (square.1, square.0))
}

pub fn Floor.start(self) -> Scene {
  (nora, aron) = (@upright_on('N'), @upright_on('A'))
  Scene { nora, aron, mirror: line_between(nora, aron) else panic("they don't line up") }
}

// This is none unless each twin and each mat is there, and the twins line up.
pub fn Floor.first_mirror(self) -> Line? {
  if not "NAna".bytes.all(letter => @rows.any(row => row.has(letter))) { return none }
  line_between(@upright_on('N'), @upright_on('A'))
}

pub fn Floor.is_won(self, scene: Scene) -> Bool {
  scene.nora == @upright_on('n') and scene.aron == @upright_on('a')
}

// A move that's refused leaves the scene as it was.
pub fn Floor.after(self, scene: Scene, move: Str) -> Scene {
  if move == "M" {
    return Scene { ..scene, mirror: scene.offer() else scene.mirror }
  }

  var nora = scene.nora.sent(arrow(move)), aron = scene.aron.sent(scene.mirror.image(arrow(move)))
  if nora.meets(scene.aron) and aron.meets(scene.nora) { return scene }
  if not @has_room_for(nora, scene.mirror) { nora = scene.nora }
  if not @has_room_for(aron, scene.mirror) { aron = scene.aron }
  if nora.meets(aron) { scene } else { Scene { ..scene, nora, aron } }
}

fn Tumbler.sent(self, way: (Int, Int)) -> Tumbler {
  Tumbler { x: @x + way.0, y: @y + way.1, turns: (@turns + 1) % 3 }
}

fn Tumbler.meets(self, other: Tumbler) -> Bool { @x == other.x and @y == other.y }

pub fn Line.image(self, way: (Int, Int)) -> (Int, Int) {
  bounce = 2 * (@a * way.0 + @b * way.1) / (@a * @a + @b * @b)
  (way.0 - bounce * @a, way.1 - bounce * @b)
}

fn Line.opposite(self, x: Int, y: Int) -> (Int, Int) {
  match (@a, @b) {
    (1, 0) => (@c - x, y)
    (0, 1) => (x, @c - y)
    (1, 1) => (@c / 2 - y, @c / 2 - x)
    else => (y - @c / 2, x + @c / 2)
  }
}

pub fn Scene.offer(self) -> Line? {
  line = try line_between(@nora, @aron)
  if line == @mirror { none } else { line }
}

fn line_between(one: Tumbler, other: Tumbler) -> Line? {
  for (a, b) in [(1, 0), (0, 1), (1, 1), (-1, 1)] {
    if a * (other.y - one.y) == b * (other.x - one.x) {
      return Line { a, b, c: a * (one.x + other.x) + b * (one.y + other.y) }
    }
  }

  none
}

// Spreads out a move at a time, and takes none of the real search's short cuts.
pub fn Floor.fewest_moves(self, from: Scene) -> Int? {
  var reached = Set.of([from]), count = 0
  var newest: List<Scene> = [from]
  while not newest.is_empty() {
    if newest.any(scene => @is_won(scene)) { return count }
    var fresh = List<Scene>()
    for next in newest.flat_map(scene => moves.map(move => @after(scene, move))) {
      if not reached.has(next) { fresh.push(next) }
      reached.add(next)
    }

    newest = fresh
    count += 1
  }

  none
}

// Wherever exactly this many moves can leave the twins, if they haven't finished.
pub fn Floor.scenes_after(self, count: Int) -> Set<Scene> {
  var scenes = Set.of([@start()])
  for _ in 0..count {
    for scene in replace(edit scenes, Set()) {
      for next in moves.map(move => @after(scene, move)) {
        if next != scene and not @is_won(next) { scenes.add(next) }
      }
    }
  }

  scenes
}

// As many as fit in the smallest room, beside its other furniture.
pub type JackCount = Int where 0 <= it <= 2

// The code of a room in which the twins line up. Up to half of it is furniture, of any kind, and it
// has these jacks too.
pub fn jumbled_code(seed: u32, width: Int, height: Int, jacks: Int = 0) -> Text {
  var rng = random.new(seed), letters = concat(["NAna"])
  for _ in 0..rng.below(width * height / 2) { letters.push("sbctdkhup"[rng.below(9)]) }
  letters.grow_by(jacks, 'j')
  letters.grow_by(width * height - letters.size, '.')
  loop {
    rng.shuffle(edit letters)
    floor = Floor { rows: letters.chunks(width).map(row => row.utf8_lossy()) }
    if line_between(floor.upright_on('N'), floor.upright_on('A')) is not none {
      return floor.rows.join("-")
    }
  }
}
