// Keeps the player's place when a room is changed. A place is a position and a count of moves.
import ./detour
import ./position { Move, is_standing_free }
import ./room { Room }
import ./routine { Routine, is_half_a_routine, replayed }

// A routine in the changed room that has the twins, the mirror and the count of moves as they were
// left. Like any routine it has to get there by the rules, so there may be none.
pub fn kept(left: Routine, changed: Room) -> Routine? {
  claim if result is some(routine) {
    routine.room == changed
      and routine.position == left.position
      and routine.moves.size == left.moves.size
  }

  // Only a half-played room has a place to keep, and no room opens already won.
  claim if result is some(routine) {
    not left.moves.is_empty() and not left.is_finished() and not routine.is_finished()
  }

  // If the player's own moves still lead there, the place is kept, and they stay behind it.
  claim if not left.moves.is_empty()
      and not left.is_finished()
      and is_half_a_routine(changed, left.moves)
      and replayed(changed.plan, position.start(changed), left.moves) == some(left.position) {
    result is some(routine) and routine.moves == left.moves
  }

  // Whatever was changed, no twin is left in furniture, on a pretend jack or beyond a wall, and
  // that count of moves is a true one.
  claim if result is some(routine) {
    is_standing_free(changed.plan, left.position)
      and replayed(changed.plan, position.start(changed), routine.moves) == some(left.position)
  }

  if left.moves.is_empty() or left.is_finished() or left.position.is_finish(changed) { return none }
  if reaching(left, changed, left.moves) is some(again) { return again }
  reaching(left, changed, try detour.moves_to(changed, left.position, left.moves))
}

// This is none unless these moves come to the same place in the changed room.
fn reaching(left: Routine, changed: Room, moves: [Move]) -> Routine? {
  made = routine.of_moves(changed, moves)
  if made.position == left.position and made.moves.size == left.moves.size { made } else { none }
}
