// The moves of each half-played room, which this tab keeps until it's closed.
import json { Json }
import storage
import ./position { Move }
import ./room { Room }
import ./routine { Routine }

// The keys are plans' codes. Once a place has been carried over to a homemade room, its moves go in
// `carried`, so that a listed or surprise room with the same plan doesn't get them.
data Unfinished {
  moves: Map<Text, List<Move>> = Map(),
  carried: Map<Text, List<Move>> = Map(),
  finishes: Int = 0,
}

Unfinished is Json

// A browser that can't save would otherwise bring up a notice at every move.
live saved =
  storage.slot("pretend-mirror-unfinished", Unfinished {}, area: :session, shows_notice: false)

// A finished room is kept just as a restarted one is, so only this count shows that there was a
// finish.
pub live finishes = @saved.value.finishes

pub fn routine_in(room: Room, is_homemade: Bool) -> Routine {
  // A page that Back has only just brought back may not have heard of a later load's moves.
  @saved.read_again()
  routine.resumed(room, moves_in(room, is_homemade))
}

fn moves_in(room: Room, is_homemade: Bool) -> List<Move> {
  code = room.plan.code()
  if is_homemade and @saved.value.carried.get(code) is some(moves) { return moves }
  @saved.value.moves.get(code) else []
}

pub fn carry_over(routine: Routine) {
  @saved.change(it => it.carried[routine.room.plan.code()] = routine.moves)
}

// A room that's left finished starts afresh the next time.
pub fn keep(routine: Routine, is_homemade: Bool) {
  code = routine.room.plan.code()
  moves: List<Move> = if routine.is_finished() { [] } else { routine.moves }
  @saved.change(it => {
    if routine.is_finished() { it.finishes += 1 }
    if is_homemade and it.carried.has(code) {
      it.carried[code] = moves
    } else if moves.is_empty() {
      _ = it.moves.swap_remove(code)
    } else {
      it.moves[code] = moves
    }
  })
}
