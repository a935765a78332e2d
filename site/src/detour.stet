// Finds another way to a place, for when the player's own moves no longer lead there.
import ./course { Course, Number, is_inside }
import ./position { Move, Position, all_moves }
import ./room { Room }

const unreached = u32.max_value()

// Exactly as many moves as `own`, which lead from the start to `goal` and pass no finish. This is
// none if there's no such way.
pub fn moves_to(room: Room, goal: Position, own: [Move]) -> List<Move>? {
  require not own.is_empty()

  if not is_inside(room.plan, goal) { return none }

  // Even without jacks, the way has to end with the very same mirror, and a slide counts as a move.
  course = Course(room, tells_mirrors_apart: true)
  start = course.number(position.start(room))
  distances = distances_from(course, start, own.size)

  // The search goes backward from the goal, and only to where the twins could have been in time.
  // `onward` has the move that leads on from a position, after some count of moves.
  var onward = Map<(Number, Int), Move>()
  var pending: List<(Number, Int)> = [(course.number(goal), own.size)]
  while pending.pop() is some((number, count)) {
    if count == 0 { return followed(course, start, onward, own.size) }

    // The player's own move is pushed last, and so is tried first.
    for (earlier, move) in course.ways_into(number).sorted_by(way => way.1 == own[count - 1]) {
      step = (earlier, count - 1)
      if distances[earlier] >= count or course.is_finish(earlier) or onward.has(step) { continue }
      onward[step] = move
      pending.push(step)
    }
  }

  none
}

// The fewest moves to each position that takes fewer than `count`.
fn distances_from(course: Course, start: Number, count: Int) -> List<u32> {
  var distances = List.filled(course.size(), unreached)
  distances[start] = 0
  var newest: List<Number> = [start]
  for distance in 1..count {
    for number in replace(edit newest, []) {
      if course.is_finish(number) { continue }
      for move in all_moves {
        next = course.after(number, move)
        if distances[next] != unreached { continue }
        distances[next] = u32(distance)
        newest.push(next)
      }
    }
  }

  distances
}

fn followed(
  course: Course,
  start: Number,
  onward: Map<(Number, Int), Move>,
  count: Int,
) -> List<Move> {
  require start < course.size()

  var moves = List<Move>(), number = start
  for made in 0..count {
    move = onward.get((number, made)) else panic("the search left a gap")
    moves.push(move)
    number = course.after(number, move)
  }

  moves
}
