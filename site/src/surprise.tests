test "a surprise room can be finished in 7 to 13 moves, one of which is a new mirror" {
  made = room_from(u32(each(0..25)), each(false, true))
  moves = solver.par_routine(made) else panic("it has no finish")
  expect 7 <= moves.size <= 13 and moves.has(:declare)
  expect (made.plan.width, made.plan.height) == (6, 5)
  expect made.plan.squares().count(square => not made.plan.is_clear(square)) == 8
}

test "different seeds give different rooms" {
  expect room_from(1, false).plan != room_from(2, false).plan
}

fn jacks_in_a_hundred_rooms(allows_jacks: Bool) -> List<Int> {
  List.filled_by(100, seed => {
    room_from(u32(seed), allows_jacks).plan.code().bytes.count(letter => letter == 'j')
  })
}

test "no room has a jack until they're allowed, and then about half have one or two" {
  set_time_limit(120s)
  expect jacks_in_a_hundred_rooms(false).max() == 0
  counts = jacks_in_a_hundred_rooms(true)
  expect Set.of(counts) == Set.of([0, 1, 2]) and 40 <= counts.count(jacks => jacks > 0) <= 60
}
