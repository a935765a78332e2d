// Stars, and the fewest moves in which each level has been finished.
import json { Json }
import ./levels { Level }
import ./routine { Routine }

pub const most_stars = 3

// A finish within this many moves earns two stars.
pub fn two_star_limit(par: Size) -> Int { par + max(par / 2, 3) }

pub fn stars(moves: Int, par: Size) -> Int {
  claim 1 <= result <= most_stars
  claim (result == most_stars) == (moves <= par)

  // Two stars allow half as many moves again, or three more.
  claim (result >= 2) == (2 * moves <= 3 * par or moves <= par + 3)

  if moves <= par { 3 } else if moves <= two_star_limit(par) { 2 } else { 1 }
}

pub proof fn fewer_moves_never_lose_a_star(fewer: Int, more: Int, par: Size) {
  require fewer <= more
  claim stars(fewer, par) >= stars(more, par)
}

// The keys are levels' ids. Other files can't reach `best`, so a score gets there only by `record`,
// and is read only by `best_in`.
pub type Scores { best: Map<Text, Int> = Map() }
pub Scores is Json

pub fn Scores.new() -> Scores {
  claim result.best.is_empty()

  Scores {}
}

// Par is the fewest moves possible, so a saved score below it counts as no score.
pub fn Scores.best_in(self, level: Level) -> Int? {
  claim if result is some(moves) { moves >= level.par and @best.get(level.id) == some(moves) }
  claim if @best.get(level.id) is some(saved) and saved >= level.par { result == some(saved) }

  moves = try @best.get(level.id)
  if moves >= level.par { moves } else { none }
}

pub fn Scores.record(edit self, level: Level, routine: Routine) {
  proved require levels.is_finished_by(level, routine)

  spec score = routine.moves.size
  claim if (old @best).get(level.id) is some(saved) and saved >= level.par {
    @best.get(level.id) == some(min(score, saved))
  } else {
    @best.get(level.id) == some(score)
  }

  claim every id, best in old @best { id == level.id or @best.get(id) == some(best) }

  // No other level gains a score.
  claim every id, _ in @best { id == level.id or (old @best).has(id) }

  moves = routine.moves.size
  @best[level.id] = min(moves, @best_in(level) else moves)
}
