// Keeps the player's place when a room is changed.
import ./room { Room }
import ./routine { Routine }

// A routine in the changed room that has the twins, the mirror and the count of moves as they were
// left. Like any routine it has to get there by the rules, so there may be none.
pub fn kept(left: Routine, changed: Room) -> Routine? {
  claim if result is some(routine) {
    routine.room == changed
      and routine.position == left.position
      and routine.moves.size == left.moves.size
  }

  // Only a half-played room has a place to keep, and no room opens already won.
  claim if result is some(routine) {
    not left.moves.is_empty() and not left.is_finished() and not routine.is_finished()
  }

  if left.moves.is_empty() or left.is_finished() or left.position.is_finish(changed) { return none }
  again = routine.of_moves(changed, left.moves)
  if again.position == left.position and again.moves.size == left.moves.size { again } else { none }
}
