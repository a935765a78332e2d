// A routine is the moves that have been made in a room, and where they've left the twins.
import ./plan { Plan }
import ./position { Move, Position, is_standing_free }
import ./room { Room }

pub type Routine {
  pub readonly room: Room,
  pub readonly moves: List<Move>,
  pub readonly position: Position,
}
  // The twins get where they are by the rules alone, and every move that took them there is
  // counted.
  claim replayed(@room.plan, position.start(@room), @moves) == some(@position)
  claim is_standing_free(@room.plan, @position)

// Where some moves lead, or none if the rules refuse one of them.
pub spec fn replayed(plan: Plan, from: Position, moves: [Move]) -> Position? {
  last = moves.last() else return from
  before = try replayed(plan, from, moves[..moves.size - 1])
  before.after(plan, last)
}

pub fn Routine.new(take room: Room) -> Routine {
  claim result.room == room and result.moves.is_empty()

  Routine { position: position.start(room), room, moves: [] }
}

// The rules count each of these moves, and none of them finishes the room.
pub spec fn is_half_a_routine(room: Room, moves: [Move]) -> Bool {
  every count in 0..=moves.size {
    replayed(room.plan, position.start(room), moves[..count]) is some(end)
      and not end.is_finish(room)
  }
}

// Moves that the rules refuse are left out.
pub fn of_moves(room: Room, moves: [Move]) -> Routine {
  claim result.room == room
  claim if is_half_a_routine(room, moves) { result.moves == moves }

  var made = Routine(room)
  for at, move in moves {
    invariant made.room == room
    invariant if is_half_a_routine(room, moves) { made.moves == moves[..at] }

    prove moves[..at + 1][..at] == moves[..at] and moves[..at + 1] == moves[..at] + [move]
    _ = made.perform(move)
  }

  made
}

// The routine that a room opens with, if these moves were kept for it.
pub fn resumed(room: Room, kept: [Move]) -> Routine {
  claim result.room == room
  claim if is_half_a_routine(room, kept) { result.moves == kept }

  // No room opens already won, whatever was kept.
  claim not result.is_finished()

  made = of_moves(room, kept)
  if made.is_finished() { Routine(room) } else { made }
}

pub fn Routine.is_finished(self) -> Bool { @position.is_finish(@room) }

// Returns false if the move would change nothing, or if the routine is over.
pub fn Routine.perform(edit self, move: Move) -> Bool {
  claim result
    == (not old @position.is_finish(@room) and old @position.after(@room.plan, move) is not none)
  claim if result { @moves == old @moves + [move] } else { identical(self, old self) }
  claim identical(@room, old @room)

  if @is_finished() { return false }
  @position = @position.after(@room.plan, move) else return false
  @moves.push(move)
  true
}
