// The scores that this browser has saved.
import storage
import ./levels { Level }
import ./routine { Routine }
import ./scores { Scores }

live saved = storage.slot("pretend-mirror-scores", Scores(), from_text: scores.from_saved)

pub fn best(level: Level) -> Int? { @saved.value.best_in(level) }

pub fn stars(level: Level) -> Int {
  best(level).map(moves => scores.stars(moves, level.par)) else 0
}

pub fn record(level: Level, routine: Routine) {
  proved require levels.is_finished_by(level, routine)
  claim Scores.record called

  @saved.change(it => it.record(level, routine))
}

// Where someone who comes back is taken.
pub fn first_unfinished() -> Level {
  levels.all.first_where(level => best(level) is none) else levels.all[0]
}

const first_with_a_jack = levels.find("seeing-double") else panic("this room isn't listed")

// Until then, no room that's made up has a jack.
pub fn knows_jacks() -> Bool { best(first_with_a_jack) is not none }
