// Stars, and the fewest moves in which each level has been finished.
import json { Json }
import ./levels { Level }
import ./routine { Routine }

pub const most_stars = 3

// A finish within this many moves earns two stars.
pub fn two_star_limit(par: Size) -> Int { par + max(par / 2, 3) }

pub fn stars(moves: Int, par: Size) -> Int {
  claim 1 <= result <= most_stars
  claim (result == most_stars) == (moves <= par)

  // Two stars allow half as many moves again, or three more.
  claim (result >= 2) == (2 * moves <= 3 * par or moves <= par + 3)

  if moves <= par { 3 } else if moves <= two_star_limit(par) { 2 } else { 1 }
}

pub proof fn fewer_moves_never_lose_a_star(fewer: Int, more: Int, par: Size) {
  require fewer <= more
  claim stars(fewer, par) >= stars(more, par)
}

// The keys are levels' ids. Other files can't reach `best`, so a new score gets there only by
// `record`, and is read only by `best_in`.
pub type Scores { best: Map<Text, Int> = Map() }
pub Scores is Json { is_saved = true }

pub fn Scores.new() -> Scores {
  claim result.best.is_empty()

  Scores {}
}

// A text that has no sound score is read as a whole, which tells an empty one from a damaged one.
pub fn from_saved(text: Str) -> Scores? {
  if sound_scores(text) is some(best) and not best.is_empty() { return Scores { best } }
  json.try_decode<Scores>(text)
}

// Each score is read by itself, so that a damaged one costs no other.
fn sound_scores(text: Str) -> Map<Text, Int>? {
  options = json.Options { allow_duplicates: true, keep_deeper_raw: true }
  saved = json.parse_with(text, options) catch _ { return none }
  var best = Map<Text, Int>()
  for score in try saved.at("best").as_object() {
    if whole_number(score.value) is some(moves) { best[score.name] = moves }
  }

  best
}

// 6.0 is one, but "6" isn't.
fn whole_number(value: json.Node) -> Int? {
  if value.value() is not :number(_) { return none }
  value.decimal(Int.min_value(), Int.max_value(), 0) catch _ { return none }
}

// Par is the fewest moves possible, so a saved score below it counts as no score.
pub fn Scores.best_in(self, level: Level) -> Int? {
  claim if result is some(moves) { moves >= level.par and @best.get(level.id) == some(moves) }
  claim if @best.get(level.id) is some(saved) and saved >= level.par { result == some(saved) }

  moves = try @best.get(level.id)
  if moves >= level.par { moves } else { none }
}

pub fn Scores.record(edit self, level: Level, routine: Routine) {
  proved require levels.is_finished_by(level, routine)

  spec score = routine.moves.size
  claim if (old @best).get(level.id) is some(saved) and saved >= level.par {
    @best.get(level.id) == some(min(score, saved))
  } else {
    @best.get(level.id) == some(score)
  }

  claim every id, best in old @best { id == level.id or @best.get(id) == some(best) }

  // No other level gains a score.
  claim every id, _ in @best { id == level.id or (old @best).has(id) }

  moves = routine.moves.size
  @best[level.id] = min(moves, @best_in(level) else moves)
}
