// A room as the search sees it. With jacks it may visit nearly a million positions, so each is just
// a number, and where a somersault lands is looked up.
import ./geometry { Direction, Mirror, Slant, Square, mirror_between, reflect }
import ./jacks { is_free }
import ./plan { Plan, longest_side }
import ./position { Move, Position, Twin }
import ./room { Room }

part proofs/course

const direction_count = 4
const pose_count = 3
const slant_count = 4

// How many lines a mirror of one slant can stand on.
const line_count = 2 * longest_side - 1
const cell_count = longest_side * longest_side
const twin_count = cell_count * pose_count
const pair_count = twin_count * twin_count

// These number the squares, a twin's square and pose, the mirrors, and whole positions.
type Cell = Int where 0 <= it < cell_count
type TwinNumber = Int where 0 <= it < twin_count
type MirrorNumber = Int where 0 <= it < slant_count * line_count
pub type Number = u32 where it < slant_count * line_count * pair_count

// Unless a course tells mirrors apart, those of one slant share a number, which makes a search far
// smaller. That's sound only without jacks, when the line that a mirror stands on changes no move.
pub type Course {
  pub readonly room: Room,
  tells_mirrors_apart: Bool,
  goal: Number,
  landings: List<u8>,
}
  claim if @room.plan.has_jacks() { @tells_mirrors_apart }
  claim @goal == joined(0, mat_number(@room.nora_mat), mat_number(@room.aron_mat))
  claim @landings.size == mirror_count(@tells_mirrors_apart) * cell_count * direction_count
  claim every i in 0..@landings.size { @landings[i] == landing(@room, i) }

pub fn Course.new(take room: Room, tells_mirrors_apart: Bool) -> Course {
  proved require tells_mirrors_apart or not room.plan.has_jacks()
  claim result.room == room

  size = mirror_count(tells_mirrors_apart) * cell_count * direction_count
  landings = List.filled_by(size, i => u8(landing(room, i)))
  goal = joined(0, mat_number(room.nora_mat), mat_number(room.aron_mat))
  Course { room, tells_mirrors_apart, goal, landings }
}

// The cell that a somersault ends on, but for the other twin. `entry` numbers the mirror, the cell
// that it starts from and its direction.
fn landing(room: Room, entry: Int) -> Cell {
  cell = entry / direction_count % cell_count
  mirror = mirror_at(entry / direction_count / cell_count)
  square = square_at(cell).step(Direction.all[entry % direction_count])
  if is_free(room.plan, mirror, square) { cell_of(square) } else { cell }
}

// Every position's number is below this.
pub fn Course.size(self) -> Int { mirror_count(@tells_mirrors_apart) * pair_count }

pub fn Course.number(self, position: Position) -> Number {
  proved require is_inside(@room.plan, position)
  claim result < @size() and @is_finish(result) == position.is_finish(@room)

  joined(@mirror_number(position.mirror), twin_number(position.nora), twin_number(position.aron))
}

pub fn Course.is_finish(self, number: Number) -> Bool { number % pair_count == @goal }

// A move that changes nothing leads to the same number.
pub fn Course.after(self, number: Number, move: Move) -> Number {
  proved require number < @size()
  claim result < @size()

  (mirror, nora, aron) = taken_apart(number)
  (nora_cell, aron_cell) = (nora / pose_count, aron / pose_count)
  :tumble(direction) = move else {
    declared = mirror_between(square_at(nora_cell), square_at(aron_cell)) else return number
    return joined(@mirror_number(declared), nora, aron)
  }

  nora_lands = @lands_on(mirror, nora_cell, direction)
  aron_lands = @lands_on(mirror, aron_cell, reflect(Slant.all[mirror % slant_count], direction))
  if nora_lands == aron_lands { return number }
  if nora_lands == aron_cell and aron_lands == nora_cell { return number }
  joined(mirror, rolled_onto(nora, nora_lands), rolled_onto(aron, aron_lands))
}

// Each move that leads to this number, with the number that it leads from.
pub fn Course.ways_into(self, number: Number) -> List<(Number, Move)> {
  require number < @size()

  (mirror, nora, aron) = taken_apart(number)
  var guesses = List<(Number, Move)>()
  for way in Direction.all {
    for nora_was in twins_before(nora, way) {
      for aron_was in twins_before(aron, reflect(Slant.all[mirror % slant_count], way)) {
        guesses.push((joined(mirror, nora_was, aron_was), :tumble(way)))
      }
    }
  }

  for other in 0..mirror_count(@tells_mirrors_apart) {
    guesses.push((joined(other, nora, aron), :declare))
  }

  guesses.filter(((earlier, move)) => earlier != number and @after(earlier, move) == number)
}

// A twin who has tried to go this way either was stopped, or came from one square back. At a row's
// end, "one square back" wraps round to another row. That's safe because these are only guesses:
// `ways_into` makes each move forward, and drops any that doesn't lead where it should.
fn twins_before(twin: TwinNumber, way: Direction) -> List<TwinNumber> {
  cell = Cell.of(twin / pose_count - way.dy * longest_side - way.dx) else return [twin]
  [twin, cell * pose_count + (twin + pose_count - 1) % pose_count]
}

fn Course.lands_on(self, mirror: MirrorNumber, cell: Cell, direction: Direction) -> Cell {
  @landings[(mirror * cell_count + cell) * direction_count + Int(direction)]
}

fn rolled_onto(twin: TwinNumber, cell: Cell) -> TwinNumber {
  if cell == twin / pose_count { twin } else { cell * pose_count + (twin + 1) % pose_count }
}

fn joined(mirror: MirrorNumber, nora: TwinNumber, aron: TwinNumber) -> Number {
  u32(mirror * pair_count + nora * twin_count + aron)
}

// The mirror, Nora and Aron that were joined to make this number. Keep it `inline`. In a browser a
// tuple that's returned is a new array, and one for each of the millions of moves that a search
// tries makes the longest wait about 14% longer.
inline fn taken_apart(number: Number) -> (MirrorNumber, TwinNumber, TwinNumber) {
  (number / pair_count, number / twin_count % twin_count, number % twin_count)
}

fn cell_of(square: Square) -> Cell { square.y * longest_side + square.x }

fn square_at(cell: Cell) -> Square { Square { x: cell % longest_side, y: cell / longest_side } }

fn twin_number(twin: Twin) -> TwinNumber { cell_of(twin.square) * pose_count + Int(twin.pose) }

fn mat_number(mat: Square) -> TwinNumber { twin_number(Twin { square: mat }) }

fn mirror_count(tells_mirrors_apart: Bool) -> Int {
  if tells_mirrors_apart { slant_count * line_count } else { slant_count }
}

fn Course.mirror_number(self, mirror: Mirror) -> MirrorNumber {
  if not @tells_mirrors_apart { return Int(mirror.slant) }
  line = match mirror.slant {
    :vertical | :horizontal => mirror.offset
    :rising => mirror.offset / 2
    :falling => mirror.offset / 2 + longest_side - 1
  }

  line * slant_count + Int(mirror.slant)
}

fn mirror_at(number: MirrorNumber) -> Mirror {
  (slant, line) = (Slant.all[number % slant_count], number / slant_count)
  offset = match slant {
    :vertical | :horizontal => line
    :rising => 2 * line
    :falling => 2 * (line - longest_side + 1)
  }

  Mirror { slant, offset }
}

// The twins are within the walls, and the mirror is one that the largest room could have.
pub fn is_inside(plan: Plan, position: Position) -> Bool {
  (nora, aron, offset) = (position.nora.square, position.aron.square, position.mirror.offset)
  0 <= nora.x < plan.width
    and 0 <= nora.y < plan.height
    and 0 <= aron.x < plan.width
    and 0 <= aron.y < plan.height
    and match position.mirror.slant {
      :vertical | :horizontal => 0 <= offset < line_count
      :rising => offset % 2 == 0 and 0 <= offset < 2 * line_count
      :falling => offset % 2 == 0 and -line_count < offset < line_count
    }
}
