import ./helpers { moves_of, room_of }

test "a routine counts somersaults and mirrors, but not moves that change nothing" {
  var routine = Routine(room_of("N.A.-t...-....-n..a"))
  expect moves_of("UMDDM").map(move => routine.perform(move)) == [false, false, true, true, true]
  expect routine.moves == moves_of("DDM")
}

test "a finished routine takes no more moves" {
  var routine = Routine(room_of("N.A-...-...-n.a"))
  for move in moves_of("DDDU") { _ = routine.perform(move) }
  expect routine.is_finished() and routine.moves.size == 3
}
