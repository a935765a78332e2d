// Finds the shortest way to finish a room, which gives its par and its hints.
import ./plan { Plan }
import ./position { Move, Position, Twin, all_moves }
import ./room { Room }
import ./routine { Routine, replayed }

part proofs/solver

spec fn finishes(room: Room, from: Position, moves: [Move]) -> Bool {
  replayed(room.plan, from, moves) is some(end) and end.is_finish(room)
}

// What's found is a way to finish that no other beats, and it's none only if there's no way at all.
spec fn is_shortest(room: Room, from: Position, found: List<Move>?) -> Bool {
  moves = found else return every rival: List<Move> { not finishes(room, from, rival) }
  finishes(room, from, moves) and every rival: List<Move> {
    if finishes(room, from, rival) { moves.size <= rival.size }
  }
}

spec fn is_inside(plan: Plan, position: Position) -> Bool {
  (nora, aron) = (position.nora.square, position.aron.square)
  0 <= nora.x < plan.width
    and 0 <= nora.y < plan.height
    and 0 <= aron.x < plan.width
    and 0 <= aron.y < plan.height
}

pub fn par_routine(room: Room) -> List<Move>? {
  claim is_shortest(room, position.start(room), result)

  shortest_finish(room, position.start(room))
}

pub fn hint(routine: Routine) -> List<Move>? {
  claim is_shortest(routine.room, routine.position, result)

  shortest_finish(routine.room, routine.position)
}

// `distance` counts the moves that led here. `came_by` has the index of the visit before this one,
// and the move from there.
type Visit { position: Position, distance: Size, came_by: (Int, Move)? }

// A breadth-first search, so the first finish that it meets is a nearest one.
fn shortest_finish(room: Room, from: Position) -> List<Move>? {
  proved require is_inside(room.plan, from)
  claim is_shortest(room, from, result)
  claim never panics
  claim terminates

  plan = room.plan
  places = if plan.has_jacks() { offset_count } else { 1 }
  var is_seen = List.filled(twin_count(plan) * twin_count(plan) * slant_count * places, false)
  is_seen[number(plan, places, from)] = true

  var visits: List<Visit> = [Visit { position: from, distance: 0, came_by: none }]
  var at = 0
  while at < visits.size {
    invariant is_sound(room, from, visits, at) and marks_only(plan, is_seen, visits)
    decreases is_seen.size - at

    position = copy visits[at].position
    if position.is_finish(room) {
      proof the_way_leads_there(plan, from, visits, at)
      proof no_finish_is_nearer(room, from, visits, at)
      return moves_to(visits, at)
    }

    for tried, move in all_moves {
      invariant at < visits.size and visits[at].position == position
      invariant is_sound(room, from, visits, at) and marks_only(plan, is_seen, visits)
      invariant every i in 0..tried { is_followed(plan, visits, visits[at], all_moves[i]) }

      next = position.after(plan, move) else continue
      proof moves_stay_inside(plan, position, move, next)
      if replace(edit is_seen[number(plan, places, next)], true) { continue }

      visit = Visit { position: next, distance: visits[at].distance + 1, came_by: (at, move) }
      proof a_new_visit_is_sound(room, from, visits, at, move, visit)
      visits.push(visit)
    }

    proof one_more_is_explored(room, from, visits, at)
    at += 1
  }

  proof no_finish_is_nearer(room, from, visits, at)
  none
}

fn moves_to(visits: [Visit], end: Int) -> List<Move> {
  proved require 0 <= end < visits.size and points_back(visits)
  claim result == way_to(visits, end)

  var moves = List<Move>(), at = end
  while visits[at].came_by is some((earlier, move)) {
    invariant way_to(visits, at) + moves == way_to(visits, end)

    moves.insert(0, move)
    at = earlier
  }

  moves
}

const pose_count = 3
const slant_count = 4
const least_offset = -12
const offset_count = 37

fn twin_count(plan: Plan) -> Int { plan.width * plan.height * pose_count }

// With no jacks, positions share a number if they differ only in where a mirror of the same slant
// stands, since that makes no difference to any move.
fn number(plan: Plan, places: Int, position: Position) -> Int {
  proved require is_inside(plan, position)
  claim result == exact_number(plan, position) and 0 <= result < number_count(plan)

  twins = twin_number(plan, position.nora) * twin_count(plan) + twin_number(plan, position.aron)
  place = (position.mirror.offset - least_offset) % places
  (twins * slant_count + Int(position.mirror.slant)) * places + place
}

fn twin_number(plan: Plan, twin: Twin) -> Int {
  (twin.square.y * plan.width + twin.square.x) * pose_count + Int(twin.pose)
}
