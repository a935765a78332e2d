// A puzzle is a room that's known to have a finish, with its par and where it came from.
import ./levels { Level }
import ./room { Room }
import ./routine { Routine }
import ./solver

pub type Origin = listed(Level) | surprise | homemade

pub type Puzzle { pub readonly origin: Origin, pub readonly room: Room, pub readonly par: Size }
  claim if @origin is :listed(level) { @room == level.room and @par == level.par }
  // Whoever wrote a link, its par and its tip's promise of a mirror are true of its room.
  claim if @origin is not :listed(_) { solver.par_routine(@room)?.size == @par }
  claim if @origin is :surprise {
    solver.par_routine(@room) is some(moves) and moves.has(:declare)
  }

pub fn of_level(level: Level) -> Puzzle {
  Puzzle { origin: :listed(level), room: level.room, par: level.par }
}

// Reads the plan in a link. Its par and its kind are checked afresh, since anyone can write a link.
pub fn of_code(code: Str, is_surprise: Bool) -> Puzzle? {
  found = try room.from_code(code)
  moves = try solver.par_routine(found)
  has_mirror = moves.any(move => move is :declare)
  origin: Origin = if is_surprise and has_mirror { :surprise } else { :homemade }
  Puzzle { origin, room: found, par: moves.size }
}

pub fn Puzzle.level(self) -> Level? {
  if @origin is :listed(level) { level } else { none }
}

// The level for which a routine has earned a score, if it has earned one.
pub fn Puzzle.level_won_by(self, routine: Routine) -> Level? {
  claim if @origin is :listed(level) and levels.is_finished_by(level, routine) {
    result == some(level)
  } else {
    result is none
  }

  if routine.is_finished() and routine.room == @room { @level() } else { none }
}

pub fn Puzzle.series(self) -> Text {
  match @origin {
    :listed(level) => "{level.act.title} · Room {level.number()}"
    :surprise | :homemade => "Bonus room"
  }
}

pub fn Puzzle.title(self) -> Text {
  match @origin {
    :listed(level) => level.title
    :surprise => "Surprise!"
    :homemade => "Homemade"
  }
}

pub fn Puzzle.tip(self) -> Text {
  match @origin {
    :listed(level) => level.tip
    :surprise => "The toys fell where they fell. The par routine declares at least one new mirror."
    :homemade => "Somebody arranged this room by hand. Get both twins upright on their own mats."
  }
}
