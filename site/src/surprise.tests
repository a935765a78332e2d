test "a surprise room can be finished in 7 to 13 moves, one of which is a new mirror" {
  moves = solver.par_routine(room_from(u32(each(0..25)))) else panic("it has no finish")
  expect 7 <= moves.size <= 13 and moves.has(:declare)
}

test "different seeds give different rooms" { expect room_from(1).plan != room_from(2).plan }
