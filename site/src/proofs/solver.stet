// Why the search finds a shortest finish whenever there is one. Every move from an explored visit
// leads to another visit, so any routine can be followed from visit to visit. No explored visit is
// a finish, so a routine that finishes has to get as far as the first unexplored one.
part of solver

proof fn routines_stay_inside(room: Room, from: Position, moves: [Move], end: Position) {
  require is_inside(room.plan, from) and replayed(room.plan, from, moves) == some(end)
  claim is_inside(room.plan, end)
  decreases moves.size

  if moves.last() is some(move)
      and replayed(room.plan, from, moves[..moves.size - 1]) is some(before) {
    routines_stay_inside(room, from, moves[..moves.size - 1], before)
    moves_stay_inside(room.plan, before, move, end)
  }
}

spec fn points_back(visits: [Visit]) -> Bool {
  every i in 0..visits.size {
    if visits[i].came_by is some((earlier, _)) { 0 <= earlier < i }
  }
}

// The moves by which a visit was reached.
spec fn way_to(visits: [Visit], end: Int) -> [Move] {
  require 0 <= end < visits.size and points_back(visits)
  decreases end

  (earlier, move) = visits[end].came_by else return []
  way_to(visits, earlier) + [move]
}

// The first visit is to `from`, and each other is one move on from an earlier one.
spec fn is_tree(course: Course, from: Position, visits: [Visit]) -> Bool {
  is_inside(course.room.plan, from)
    and visits.size > 0
    and points_back(visits)
    and every i in 0..visits.size {
      visit = visits[i]
      visit.number < course.size() and visit.distance <= i and match visit.came_by {
        none => visit.number == course.number(from) and visit.distance == 0
        some((earlier, move)) => visit.number == leads_to(course, visits[earlier].number, move)
          and visit.number != visits[earlier].number
          and visit.distance == visits[earlier].distance + 1
      }
    }
}

proof fn the_way_leads_there(course: Course, from: Position, visits: [Visit], end: Int) {
  require is_tree(course, from, visits) and 0 <= end < visits.size
  claim replayed(course.room.plan, from, way_to(visits, end)) is some(position)
    and is_inside(course.room.plan, position)
    and course.number(position) == visits[end].number
    and position.is_finish(course.room) == course.is_finish(visits[end].number)
  claim way_to(visits, end).size == visits[end].distance
  decreases end

  if visits[end].came_by is some((earlier, move)) {
    the_way_leads_there(course, from, visits, earlier)
    if replayed(course.room.plan, from, way_to(visits, earlier)) is some(before) {
      numbers_follow_the_rules(course, before, move)
      if before.after(course.room.plan, move) is some(next) {
        moves_stay_inside(course.room.plan, before, move, next)
      }
    }
  }
}

// Nearer visits come first, and none is more than a move farther than the one being explored.
spec fn is_in_order(visits: [Visit], at: Int) -> Bool {
  every j in 0..visits.size {
    every i in 0..j {
      visits[i].distance <= visits[j].distance
        and (i < at or visits[j].distance <= visits[i].distance + 1)
    }
  }
}

// Only a visited number is marked. Each visit has its own mark, so the search ends.
spec fn marks_only(course: Course, seen: [u8], visits: [Visit]) -> Bool {
  seen.size == course.size()
    and visits.size == seen.count(mark => mark == 1)
    and every n in 0..seen.size {
      if seen[n] == 1 {
        any i in 0..visits.size { visits[i].number == n }
      }
    }
}

// Where this move leads has been visited, at most one move farther out.
spec fn is_followed(course: Course, visits: [Visit], visit: Visit, move: Move) -> Bool {
  any i in 0..visits.size {
    visits[i].number == leads_to(course, visit.number, move)
      and visits[i].distance <= visit.distance + 1
  }
}

// None of the visits before `at` is a finish, and every move from them has been followed.
spec fn is_explored(course: Course, visits: [Visit], at: Int) -> Bool {
  0 <= at <= visits.size and every i in 0..at {
    not course.is_finish(visits[i].number)
      and every move: Move { is_followed(course, visits, visits[i], move) }
  }
}

spec fn is_sound(course: Course, from: Position, visits: [Visit], at: Int) -> Bool {
  is_tree(course, from, visits) and is_in_order(visits, at) and is_explored(course, visits, at)
}

proof fn a_new_visit_is_sound(
  course: Course,
  from: Position,
  visits: [Visit],
  at: Int,
  move: Move,
  visit: Visit,
) {
  require is_sound(course, from, visits, at) and at < visits.size
  require visit.number == leads_to(course, visits[at].number, move)
  require visit.number != visits[at].number and visit.number < course.size()
  require visit.came_by == some((at, move)) and visit.distance == visits[at].distance + 1
  claim is_sound(course, from, visits + [visit], at)
}

proof fn one_more_is_explored(course: Course, from: Position, visits: [Visit], at: Int) {
  require is_sound(course, from, visits, at) and at < visits.size
  require not course.is_finish(visits[at].number)
  require every i in 0..all_moves.size { is_followed(course, visits, visits[at], all_moves[i]) }
  claim is_sound(course, from, visits, at + 1)

  prove every move: Move { all_moves.has(move) }
}

// A routine ends at a visit, unless it's long enough to reach an unexplored one.
proof fn no_routine_escapes(
  course: Course,
  from: Position,
  visits: [Visit],
  at: Int,
  moves: [Move],
  end: Position,
) {
  require is_sound(course, from, visits, at)
  require replayed(course.room.plan, from, moves) == some(end) and is_inside(course.room.plan, end)
  claim any i in 0..visits.size {
    visits[i].distance <= moves.size and (i >= at or visits[i].number == course.number(end))
  }

  decreases moves.size

  if moves.last() is some(move)
      and replayed(course.room.plan, from, moves[..moves.size - 1]) is some(before) {
    routines_stay_inside(course.room, from, moves[..moves.size - 1], before)
    no_routine_escapes(course, from, visits, at, moves[..moves.size - 1], before)
    numbers_follow_the_rules(course, before, move)
  } else {
    prove visits[0].distance == 0 and visits[0].number == course.number(end)
  }
}

proof fn no_finish_is_nearer(course: Course, from: Position, visits: [Visit], at: Int) {
  require is_sound(course, from, visits, at)
  claim every rival: List<Move> {
    if finishes(course.room, from, rival) { at < visits.size and visits[at].distance <= rival.size }
  } by {
    if replayed(course.room.plan, from, rival) is some(end) {
      routines_stay_inside(course.room, from, rival, end)
      no_routine_escapes(course, from, visits, at, rival, end)
    }
  }
}
