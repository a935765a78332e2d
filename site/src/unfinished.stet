// The moves of each half-played room, which this tab keeps until it's closed.
import json { Json }
import storage
import ./position { Move }
import ./room { Room }
import ./routine { Routine }

// The keys are plans' codes.
data Unfinished { moves: Map<Text, List<Move>> = Map() }
Unfinished is Json

// A browser that can't save would otherwise bring up a notice at every move.
live saved =
  storage.slot("pretend-mirror-unfinished", Unfinished {}, area: :session, shows_notice: false)

pub fn moves_in(room: Room) -> List<Move> { @saved.value.moves.get(room.plan.code()) else [] }

// A room that's left finished starts afresh the next time.
pub fn keep(routine: Routine) {
  code = routine.room.plan.code()
  @saved.change(it => {
    if routine.moves.is_empty() or routine.is_finished() {
      _ = it.moves.swap_remove(code)
    } else {
      it.moves[code] = routine.moves
    }
  })
}
