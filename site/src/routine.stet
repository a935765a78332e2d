// A routine is one try at a room: the moves so far, and where they've left the twins.
import ./plan { Plan }
import ./position { Move, Position, is_standing_free }
import ./room { Room }

pub type Routine {
  pub readonly room: Room,
  pub readonly moves: List<Move>,
  pub readonly position: Position,
}
  // The twins get where they are by the rules alone, and every move that took them there is
  // counted.
  claim replayed(@room.plan, position.start(@room), @moves) == some(@position)
  claim is_standing_free(@room.plan, @position)

// Where some moves lead, or none if the rules refuse one of them.
pub spec fn replayed(plan: Plan, from: Position, moves: [Move]) -> Position? {
  last = moves.last() else return from
  before = try replayed(plan, from, moves[..moves.size - 1])
  before.after(plan, last)
}

pub fn Routine.new(take room: Room) -> Routine {
  claim result.room == room and result.moves.is_empty()

  Routine { position: position.start(room), room, moves: [] }
}

// Moves that the rules refuse are left out.
pub fn of_moves(take room: Room, moves: [Move]) -> Routine {
  claim result.room == room

  var made = Routine(room)
  for move in moves { _ = made.perform(move) }
  made
}

pub fn Routine.is_finished(self) -> Bool { @position.is_finish(@room) }

// Returns false if the move would change nothing, or if the routine is over.
pub fn Routine.perform(edit self, move: Move) -> Bool {
  claim result
    == (not old @position.is_finish(@room) and old @position.after(@room.plan, move) is not none)
  claim if result { @moves == old @moves + [move] } else { identical(self, old self) }
  claim identical(@room, old @room)

  if @is_finished() { return false }
  @position = @position.after(@room.plan, move) else return false
  @moves.push(move)
  true
}
