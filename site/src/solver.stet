// Finds the shortest way to finish a room, which gives its par and its hints.
import ./plan { Plan }
import ./position { Move, Position, Twin, all_moves }
import ./room { Room }
import ./routine { replayed }

// This is none if the twins can't finish from there.
pub fn shortest_finish(room: Room, from: Position) -> List<Move>? {
  claim if result is some(moves) {
    replayed(room.plan, from, moves) is some(end) and end.is_finish(room)
  }

  moves = try search(room, from)
  var end = from
  for at, move in moves {
    invariant replayed(room.plan, from, moves[..at]) == some(end)

    end = end.after(room.plan, move) else panic("the search made a move that the rules refuse")
  }

  if not end.is_finish(room) { panic("the search stopped short of the finish") }
  moves
}

pub fn par_routine(room: Room) -> List<Move>? { shortest_finish(room, position.start(room)) }

// `came_by` has the index of the visit before this one, and the move from there.
type Visit { position: Position, came_by: (Int, Move)? }

// A breadth-first search, so the first finish that it meets is a nearest one.
fn search(room: Room, from: Position) -> List<Move>? {
  plan = room.plan
  var is_seen = List.filled(twin_count(plan) * twin_count(plan) * slant_count, false)
  is_seen[number(plan, from)] = true

  var visits: List<Visit> = [Visit { position: from, came_by: none }]
  var at = 0
  while at < visits.size {
    position = copy visits[at].position
    if position.is_finish(room) { return moves_to(visits, at) }
    for move in all_moves {
      next = position.after(plan, move) else continue
      if replace(edit is_seen[number(plan, next)], true) { continue }
      visits.push(Visit { position: next, came_by: (at, move) })
    }

    at += 1
  }

  none
}

fn moves_to(visits: [Visit], end: Int) -> List<Move> {
  var moves = List<Move>(), at = end
  while visits[at].came_by is some((earlier, move)) {
    moves.push(move)
    at = earlier
  }

  moves.reversed()
}

const pose_count = 3
const slant_count = 4

fn twin_count(plan: Plan) -> Int { plan.width * plan.height * pose_count }

// Positions share a number if they differ only in where a mirror of the same slant stands, since
// that makes no difference to how a move is copied.
fn number(plan: Plan, position: Position) -> Int {
  twins = twin_number(plan, position.nora) * twin_count(plan) + twin_number(plan, position.aron)
  twins * slant_count + Int(position.mirror.slant)
}

fn twin_number(plan: Plan, twin: Twin) -> Int {
  (twin.square.y * plan.width + twin.square.x) * pose_count + Int(twin.pose)
}
