// The moves of each half-played room, which this tab keeps until it's closed.
import json { Json }
import storage
import ./position { Move }
import ./puzzle { Origin, Puzzle }
import ./room { Room }
import ./routine { Routine }

// The keys are plans' codes. A finished room is kept just as a restarted one is, so only the count
// of finishes shows that there was one.
data Unfinished {
  moves: Map<Text, List<Move>> = Map(),
  carried: Map<Text, List<Move>> = Map(),
  finishes: Int = 0,
}

Unfinished is Json

// The map that has a room's moves. Rooms with the same plan share theirs, until a place is carried
// over to the homemade one. That place wasn't earned in a listed or surprise room, so from then on
// the homemade room's moves are kept apart.
fn Unfinished.map_for(self, code: Str, origin: Origin) -> edit Map<Text, List<Move>> {
  if origin is :homemade and @carried.has(code) { @carried } else { @moves }
}

// A browser that can't save would otherwise bring up a notice at every move.
live saved =
  storage.slot("pretend-mirror-unfinished", Unfinished {}, area: :session, shows_notice: false)

// The count of finishes when this load of the page last took up a room or kept one. Any finish
// since then was another load's.
var finishes_seen = 0

// The routine that a room opens with.
pub fn take_up(puzzle: Puzzle) -> Routine {
  kept = resumed(puzzle.room, puzzle.origin)
  @finishes_seen = @saved.value.finishes
  kept
}

// Whether the open room's routine is just what this tab has kept, which a finish never is, and no
// other load of the page has finished a room since.
pub fn is_up_to_date(puzzle: Puzzle, routine: Routine) -> Bool {
  kept = resumed(puzzle.room, puzzle.origin)
  routine.moves == kept.moves and @finishes_seen == @saved.value.finishes
}

pub fn routine_in_homemade(room: Room) -> Routine { resumed(room, :homemade) }

fn resumed(room: Room, origin: Origin) -> Routine {
  // A page that Back has only just brought back may not have heard of a later load's moves.
  @saved.read_again()
  code = room.plan.code()
  routine.resumed(room, @saved.value.map_for(code, origin).get(code) else [])
}

pub fn carry_over(routine: Routine) {
  @saved.change(it => it.carried[routine.room.plan.code()] = routine.moves)
}

// A room that's left finished starts afresh the next time.
pub fn keep(puzzle: Puzzle, routine: Routine) {
  code = routine.room.plan.code()
  moves: List<Move> = if routine.is_finished() { [] } else { routine.moves }
  @saved.change(it => {
    if routine.is_finished() { it.finishes += 1 }
    it.map_for(code, puzzle.origin)[code] = moves

    // An empty list in `moves` says no more than a missing one. One in `carried` has to stay, or
    // its room would go back to sharing.
    if it.moves.get(code) is some([]) { _ = it.moves.swap_remove(code) }
  })

  @finishes_seen = @saved.value.finishes
}
