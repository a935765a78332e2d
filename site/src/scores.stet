// Stars, and the fewest moves in which each level has been finished.
import json { Json }

pub const most_stars = 3

// A finish within this many moves earns two stars.
pub fn two_star_limit(par: Size) -> Int { par + max(par / 2, 3) }

pub fn stars(moves: Int, par: Size) -> Int {
  claim 1 <= result <= most_stars
  claim (result == most_stars) == (moves <= par)

  // Two stars allow half as many moves again, or three more.
  claim (result >= 2) == (2 * moves <= 3 * par or moves <= par + 3)

  if moves <= par { 3 } else if moves <= two_star_limit(par) { 2 } else { 1 }
}

pub proof fn fewer_moves_never_lose_a_star(fewer: Int, more: Int, par: Size) {
  require fewer <= more
  claim stars(fewer, par) >= stars(more, par)
}

// The keys are levels' ids.
pub data Scores { best: Map<Text, Int> = Map() }
Scores is Json

pub fn Scores.record(edit self, id: Str, moves: Int) {
  claim @best.get(id) == some(min(moves, (old @best).get(id) else moves))
  claim every other, best in old @best { other == id or @best.get(other) == some(best) }

  // No other level gains a score.
  claim every other, _ in @best { other == id or (old @best).has(other) }

  @best[id] = min(moves, @best.get(id) else moves)
}
