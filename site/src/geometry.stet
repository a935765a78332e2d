// Squares, directions and mirrors. The floor is seen from above, with x to the right and y down.
import json { Json }

pub data Square { x: Int, y: Int }

pub table Direction | dx: Int | dy: Int {
  up                | 0       | -1
  right             | 1       | 0
  down              | 0       | 1
  left              | -1      | 0
}

Direction is Json

pub fn Square.step(self, direction: Direction) -> Square {
  claim match direction {
    :up => result.x == @x and result.y == @y - 1
    :right => result.x == @x + 1 and result.y == @y
    :down => result.x == @x and result.y == @y + 1
    :left => result.x == @x - 1 and result.y == @y
  }

  Square { x: @x + direction.dx, y: @y + direction.dy }
}

// The way that a mirror runs: |, —, / or \. The columns give an arrow that points straight through
// it.
pub table Slant | across_x: Int | across_y: Int {
  vertical      | 1             | 0
  horizontal    | 0             | 1
  rising        | 1             | 1
  falling       | 1             | -1
}

// How far an arrow goes through a mirror of this slant.
pub fn Slant.across(self, x: Int, y: Int) -> Int { @across_x * x + @across_y * y }

// How far an arrow goes along a mirror of this slant.
pub spec fn along(slant: Slant, x: Int, y: Int) -> Int { slant.across_x * y - slant.across_y * x }

pub table reflect(slant: Slant, direction: Direction) -> Direction {
  :vertical   | :left  => :right
  :vertical   | :right => :left
  :horizontal | :up    => :down
  :horizontal | :down  => :up
  :rising     | :up    => :right
  :rising     | :right => :up
  :rising     | :down  => :left
  :rising     | :left  => :down
  :falling    | :up    => :left
  :falling    | :left  => :up
  :falling    | :down  => :right
  :falling    | :right => :down
  _           | _      => direction
}

// That table is what a real mirror does. It keeps the part of a move that goes along the glass, and
// reverses the part that goes through it.
claim every slant: Slant {
  every move: Direction {
    image = reflect(slant, move)
    along(slant, image.dx, image.dy) == along(slant, move.dx, move.dy)
      and slant.across(image.dx, image.dy) == -slant.across(move.dx, move.dy)
  }
}

// The line of points where `slant.across(x, y)` is `offset / 2`. The offset is doubled so that a
// mirror can run between two squares as well as through one.
pub data Mirror { slant: Slant, offset: Int }

// Two different squares face each other across a mirror if the line between them meets it at a
// right angle, halfway along.
pub spec fn are_reflections(mirror: Mirror, a: Square, b: Square) -> Bool {
  slant = mirror.slant
  a != b
    and along(slant, a.x, a.y) == along(slant, b.x, b.y)
    and slant.across_x * (a.x + b.x) + slant.across_y * (a.y + b.y) == mirror.offset
}

// The square that faces this one across the mirror. A square on the glass has none.
pub fn Mirror.image(self, square: Square) -> Square? {
  claim every other: Square {
    (result == some(other)) == are_reflections(self, square, other)
  }

  gap = @offset - 2 * @slant.across(square.x, square.y)
  stride = @slant.across(@slant.across_x, @slant.across_y)
  if gap == 0 or gap % stride != 0 { return none }
  steps = gap / stride
  Square { x: square.x + steps * @slant.across_x, y: square.y + steps * @slant.across_y }
}

pub spec fn are_lined_up(a: Square, b: Square) -> Bool {
  a != b and (a.x == b.x or a.y == b.y or a.x - b.x == a.y - b.y or a.x - b.x == b.y - a.y)
}

// The mirror halfway between two squares that share a row, a column or a diagonal.
pub fn mirror_between(a: Square, b: Square) -> Mirror? {
  claim (result is not none) == are_lined_up(a, b)
  claim if result is some(mirror) { are_reflections(mirror, a, b) }

  slant: Slant = match (b.x - a.x, b.y - a.y) {
    (0, 0) => return none
    (_, 0) => :vertical
    (0, _) => :horizontal
    (dx, dy) if dx == dy => :rising
    (dx, dy) if dx == -dy => :falling
    else => return none
  }

  Mirror { slant, offset: slant.across(a.x + b.x, a.y + b.y) }
}
