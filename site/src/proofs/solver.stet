// Why the search finds a shortest finish whenever there is one. Every move from an explored visit
// leads to another visit, so any routine can be followed from visit to visit. No explored visit is
// a finish, so a routine that finishes has to get as far as the first unexplored one.
part of solver

// Alike positions differ at most in where a mirror of the same slant stands.
spec fn are_alike(a: Position, b: Position) -> Bool {
  a.nora == b.nora and a.aron == b.aron and a.mirror.slant == b.mirror.slant
}

spec fn number_count(plan: Plan) -> Int { twin_count(plan) * twin_count(plan) * slant_count }

spec fn exact_number(plan: Plan, position: Position) -> Int {
  opaque
  (nora, aron) = (exact_twin_number(plan, position.nora), exact_twin_number(plan, position.aron))
  (nora * twin_count(plan) + aron) * slant_count + Int(position.mirror.slant)
}

spec fn exact_twin_number(plan: Plan, twin: Twin) -> Int {
  (twin.square.y * plan.width + twin.square.x) * pose_count + Int(twin.pose)
}

proof fn only_alike_share_a_number(plan: Plan, a: Position, b: Position) {
  require is_inside(plan, a) and is_inside(plan, b)
  require exact_number(plan, a) == exact_number(plan, b)
  claim are_alike(a, b)
}

proof fn moves_stay_inside(plan: Plan, position: Position, move: Move, next: Position) {
  require is_inside(plan, position) and position.after(plan, move) == some(next)
  claim is_inside(plan, next)
}

// A move either just slides the mirror, or can be made from an alike position too.
proof fn alike_move_alike(plan: Plan, a: Position, b: Position, move: Move, next: Position) {
  require is_inside(plan, a) and are_alike(a, b) and a.after(plan, move) == some(next)
  claim are_alike(next, b) or (b.after(plan, move) is some(other) and are_alike(next, other))
}

spec fn points_back(visits: [Visit]) -> Bool {
  every i in 0..visits.size {
    if visits[i].came_by is some((earlier, _)) { 0 <= earlier < i }
  }
}

// The moves by which a visit was reached.
spec fn way_to(visits: [Visit], end: Int) -> [Move] {
  require 0 <= end < visits.size and points_back(visits)
  decreases end

  (earlier, move) = visits[end].came_by else return []
  way_to(visits, earlier) + [move]
}

// The first visit is to `from`, and each other is one move on from an earlier one.
spec fn is_tree(plan: Plan, from: Position, visits: [Visit]) -> Bool {
  visits.size > 0 and points_back(visits) and every i in 0..visits.size {
    visit = visits[i]
    is_inside(plan, visit.position) and visit.distance <= i and match visit.came_by {
      none => visit.position == from and visit.distance == 0
      some((earlier, move)) => visits[earlier].position.after(plan, move) == some(visit.position)
        and visit.distance == visits[earlier].distance + 1
    }
  }
}

proof fn the_way_leads_there(plan: Plan, from: Position, visits: [Visit], end: Int) {
  require is_tree(plan, from, visits) and 0 <= end < visits.size
  claim replayed(plan, from, way_to(visits, end)) == some(visits[end].position)
  claim way_to(visits, end).size == visits[end].distance
  decreases end

  if visits[end].came_by is some((earlier, _)) { the_way_leads_there(plan, from, visits, earlier) }
}

// Nearer visits come first, and none is more than a move farther than the one being explored.
spec fn is_in_order(visits: [Visit], at: Int) -> Bool {
  every j in 0..visits.size {
    every i in 0..j {
      visits[i].distance <= visits[j].distance
        and (i < at or visits[j].distance <= visits[i].distance + 1)
    }
  }
}

// Only a visited position's number is marked. Each visit has its own mark, so the search ends.
spec fn marks_only(plan: Plan, is_seen: [Bool], visits: [Visit]) -> Bool {
  is_seen.size == number_count(plan)
    and visits.size == is_seen.count(it => it)
    and every n in 0..is_seen.size {
      if is_seen[n] {
        any i in 0..visits.size { exact_number(plan, visits[i].position) == n }
      }
    }
}

// Where this move leads has been visited, at most one move farther out.
spec fn is_followed(plan: Plan, visits: [Visit], visit: Visit, move: Move) -> Bool {
  if visit.position.after(plan, move) is some(next) {
    any i in 0..visits.size {
      exact_number(plan, visits[i].position) == exact_number(plan, next)
        and visits[i].distance <= visit.distance + 1
    }
  }
}

// None of the visits before `at` is a finish, and every move from them has been followed.
spec fn is_explored(room: Room, visits: [Visit], at: Int) -> Bool {
  0 <= at <= visits.size and every i in 0..at {
    not visits[i].position.is_finish(room)
      and every move: Move { is_followed(room.plan, visits, visits[i], move) }
  }
}

spec fn is_sound(room: Room, from: Position, visits: [Visit], at: Int) -> Bool {
  is_tree(room.plan, from, visits) and is_in_order(visits, at) and is_explored(room, visits, at)
}

proof fn a_new_visit_is_sound(
  room: Room,
  from: Position,
  visits: [Visit],
  at: Int,
  move: Move,
  visit: Visit,
) {
  require is_sound(room, from, visits, at) and at < visits.size
  require visits[at].position.after(room.plan, move) == some(visit.position)
  require visit.came_by == some((at, move)) and visit.distance == visits[at].distance + 1
  claim is_sound(room, from, visits + [visit], at)

  moves_stay_inside(room.plan, visits[at].position, move, visit.position)
}

proof fn one_more_is_explored(room: Room, from: Position, visits: [Visit], at: Int) {
  require is_sound(room, from, visits, at) and at < visits.size
  require not visits[at].position.is_finish(room)
  require every i in 0..all_moves.size { is_followed(room.plan, visits, visits[at], all_moves[i]) }
  claim is_sound(room, from, visits, at + 1)

  prove every move: Move { all_moves.has(move) }
}

// A routine ends at the like of a visit, unless it's long enough to reach an unexplored one.
proof fn no_routine_escapes(
  room: Room,
  from: Position,
  visits: [Visit],
  at: Int,
  moves: [Move],
  end: Position,
) {
  require is_sound(room, from, visits, at)
  require replayed(room.plan, from, moves) == some(end)
  claim any i in 0..visits.size {
    visits[i].distance <= moves.size and (i >= at or are_alike(end, visits[i].position))
  }

  decreases moves.size

  if moves.last() is some(move)
      and replayed(room.plan, from, moves[..moves.size - 1]) is some(before) {
    no_routine_escapes(room, from, visits, at, moves[..moves.size - 1], before)
    prove every i in 0..at {
      if visits[i].distance < moves.size and are_alike(before, visits[i].position) {
        any j in 0..visits.size {
          visits[j].distance <= moves.size and are_alike(end, visits[j].position)
        }
      }
    } by {
      a_move_is_matched(room.plan, from, visits, i, before, move, end)
    }
  } else {
    prove visits[0].distance == 0 and visits[0].position == end
  }
}

proof fn a_move_is_matched(
  plan: Plan,
  from: Position,
  visits: [Visit],
  i: Int,
  before: Position,
  move: Move,
  end: Position,
) {
  require is_tree(plan, from, visits)
    and 0 <= i < visits.size
    and is_followed(plan, visits, visits[i], move)
  require are_alike(before, visits[i].position) and before.after(plan, move) == some(end)
  claim any j in 0..visits.size {
    visits[j].distance <= visits[i].distance + 1 and are_alike(end, visits[j].position)
  }

  moves_stay_inside(plan, before, move, end)
  alike_move_alike(plan, before, visits[i].position, move, end)
  prove every j in 0..visits.size {
    if exact_number(plan, visits[j].position) == exact_number(plan, end) {
      are_alike(end, visits[j].position)
    }
  } by {
    only_alike_share_a_number(plan, end, visits[j].position)
  }
}

proof fn no_finish_is_nearer(room: Room, from: Position, visits: [Visit], at: Int) {
  require is_sound(room, from, visits, at)
  claim every rival: List<Move> {
    if finishes(room, from, rival) { at < visits.size and visits[at].distance <= rival.size }
  } by {
    if replayed(room.plan, from, rival) is some(end) {
      no_routine_escapes(room, from, visits, at, rival, end)
    }
  }
}
