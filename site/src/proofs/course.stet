// Why a move on numbers is the same as that move by the rules.
part of course

pub proof fn moves_stay_inside(plan: Plan, position: Position, move: Move, next: Position) {
  require is_inside(plan, position) and position.after(plan, move) == some(next)
  claim is_inside(plan, next)
}

pub spec fn leads_to(course: Course, number: Number, move: Move) -> Number {
  opaque
  if number < course.size() { course.after(number, move) } else { number }
}

// A move does to a number just what the rules do to its position.
pub proof fn numbers_follow_the_rules(course: Course, position: Position, move: Move) {
  require is_inside(course.room.plan, position)
  claim leads_to(course, course.number(position), move)
    == course.number(position.after(course.room.plan, move) else position)

  numbers_come_apart(course, position)
  if move is :tumble(direction) {
    landings_are_right(course, position, position.nora, direction)
    landings_are_right(course, position, position.aron, position.copied(direction))
    cells_tumble_as_twins_do(course.room.plan, position, direction)
  }
}

proof fn numbers_come_apart(course: Course, position: Position) {
  require is_inside(course.room.plan, position)

  spec number = course.number(position)
  claim number / pair_count == course.mirror_number(position.mirror)
  claim number / twin_count % twin_count == twin_number(position.nora)
  claim number % twin_count == twin_number(position.aron)
  claim Slant.all[course.mirror_number(position.mirror) % slant_count] == position.mirror.slant
  claim square_at(twin_number(position.nora) / pose_count) == position.nora.square
  claim square_at(twin_number(position.aron) / pose_count) == position.aron.square
}

proof fn landings_are_right(course: Course, position: Position, twin: Twin, way: Direction) {
  require is_inside(course.room.plan, position) and (twin == position.nora or twin == position.aron)

  spec ahead = twin.square.step(way)
  spec mirror = course.mirror_number(position.mirror)
  claim course.lands_on(mirror, cell_of(twin.square), way)
    == cell_ahead(course.room.plan, position.mirror, twin, way)

  prove square_at(cell_of(twin.square)) == twin.square
  prove is_free(course.room.plan, mirror_at(mirror), ahead)
    == is_free(course.room.plan, position.mirror, ahead)
}

spec fn cell_ahead(plan: Plan, mirror: Mirror, twin: Twin, way: Direction) -> Int {
  opaque
  ahead = twin.square.step(way)
  square = if is_free(plan, mirror, ahead) { ahead } else { twin.square }
  square.y * longest_side + square.x
}

proof fn cells_tumble_as_twins_do(plan: Plan, before: Position, way: Direction) {
  require is_inside(plan, before)

  spec after = before.tumbled(plan, way)
  spec nora = cell_ahead(plan, before.mirror, before.nora, way)
  spec aron = cell_ahead(plan, before.mirror, before.aron, before.copied(way))
  claim 0 <= nora < cell_count and 0 <= aron < cell_count and is_inside(plan, after)
  claim if nora == aron
      or (nora == cell_of(before.aron.square) and aron == cell_of(before.nora.square)) {
    after == before
  } else {
    twin_number(after.nora) == rolled_onto(twin_number(before.nora), nora)
      and twin_number(after.aron) == rolled_onto(twin_number(before.aron), aron)
  }

  unfold cell_ahead(plan, before.mirror, before.nora, way)
  unfold cell_ahead(plan, before.mirror, before.aron, before.copied(way))
}
