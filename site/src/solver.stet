// Finds the shortest way to finish a room, which gives its par and its hints.
import ./course { Course, Number, is_inside, leads_to, moves_stay_inside, numbers_follow_the_rules }
import ./position { Move, Position, all_moves }
import ./room { Room }
import ./routine { Routine, replayed }

part proofs/solver

spec fn finishes(room: Room, from: Position, moves: [Move]) -> Bool {
  replayed(room.plan, from, moves) is some(end) and end.is_finish(room)
}

// What's found is a way to finish that no other beats, and it's none only if there's no way at all.
spec fn is_shortest(room: Room, from: Position, found: List<Move>?) -> Bool {
  moves = found else return every rival: List<Move> { not finishes(room, from, rival) }
  finishes(room, from, moves) and every rival: List<Move> {
    if finishes(room, from, rival) { moves.size <= rival.size }
  }
}

pub fn par_routine(room: Room) -> List<Move>? {
  claim is_shortest(room, position.start(room), result)

  shortest_finish(room, position.start(room))
}

pub fn hint(routine: Routine) -> List<Move>? {
  claim is_shortest(routine.room, routine.position, result)

  proof routines_stay_inside(
    routine.room,
    position.start(routine.room),
    routine.moves,
    routine.position,
  )
  shortest_finish(routine.room, routine.position)
}

// `distance` counts the moves that led here. `came_by` has the index of the visit before this one,
// and the move from there.
type Visit { number: Number, distance: Size, came_by: (Int, Move)? }

// A breadth-first search, so the first finish that it meets is a nearest one.
fn shortest_finish(room: Room, from: Position) -> List<Move>? {
  proved require is_inside(room.plan, from)
  claim is_shortest(room, from, result)
  claim never panics
  claim terminates

  course = Course(room, tells_mirrors_apart: room.plan.has_jacks())

  // A browser keeps bytes far more cheaply than Bools.
  var seen = List.filled(course.size(), u8(0))
  seen[course.number(from)] = 1

  var visits: List<Visit> = [Visit { number: course.number(from), distance: 0, came_by: none }]
  var at = 0
  while at < visits.size {
    invariant is_sound(course, from, visits, at) and marks_only(course, seen, visits)
    decreases seen.size - at

    number = copy visits[at].number
    if course.is_finish(number) {
      proof the_way_leads_there(course, from, visits, at)
      proof no_finish_is_nearer(course, from, visits, at)
      return moves_to(visits, at)
    }

    for tried, move in all_moves {
      invariant at < visits.size and visits[at].number == number
      invariant is_sound(course, from, visits, at) and marks_only(course, seen, visits)
      invariant every i in 0..tried { is_followed(course, visits, visits[at], all_moves[i]) }

      next = course.after(number, move)
      if next == number or replace(edit seen[next], 1) == 1 { continue }

      visit = Visit { number: next, distance: visits[at].distance + 1, came_by: (at, move) }
      proof a_new_visit_is_sound(course, from, visits, at, move, visit)
      visits.push(visit)
    }

    proof one_more_is_explored(course, from, visits, at)
    at += 1
  }

  proof no_finish_is_nearer(course, from, visits, at)
  none
}

fn moves_to(visits: [Visit], end: Int) -> List<Move> {
  proved require 0 <= end < visits.size and points_back(visits)
  claim result == way_to(visits, end)

  var moves = List<Move>(), at = end
  while visits[at].came_by is some((earlier, move)) {
    invariant way_to(visits, at) + moves == way_to(visits, end)

    moves.insert(0, move)
    at = earlier
  }

  moves
}
