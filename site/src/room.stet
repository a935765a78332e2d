// A room is a finished floor plan, with one start and one mat for each twin.
import ./geometry { Mirror, Square, are_lined_up, are_reflections, mirror_between }
import ./plan { Plan, Tile }

// Why a plan can't be played.
pub type Flaw = missing(Tile) | repeated(Tile) | not_lined_up

pub type Room {
  pub readonly plan: Plan,
  pub readonly nora_start: Square,
  pub readonly aron_start: Square,
  pub readonly nora_mat: Square,
  pub readonly aron_mat: Square,
  pub readonly first_mirror: Mirror,
}
  claim is_only_at(@plan, :nora, @nora_start) and is_only_at(@plan, :aron, @aron_start)
  claim is_only_at(@plan, :nora_mat, @nora_mat) and is_only_at(@plan, :aron_mat, @aron_mat)
  // Even the first mirror is one that the twins truly line up across.
  claim are_reflections(@first_mirror, @nora_start, @aron_start)

spec fn is_only_at(plan: Plan, mark: Tile, square: Square) -> Bool {
  plan.tile(square) == some(mark)
    and every other: Square { other == square or plan.tile(other) != some(mark) }
}

// A plan can be played if it has each mark just once, and the twins start lined up.
spec fn is_flawless(plan: Plan) -> Bool {
  (any square: Square { is_only_at(plan, :nora_mat, square) })
    and (any square: Square { is_only_at(plan, :aron_mat, square) })
    and any nora: Square {
      any aron: Square {
        is_only_at(plan, :nora, nora) and is_only_at(plan, :aron, aron) and are_lined_up(nora, aron)
      }
    }
}

pub fn Room.new(take plan: Plan) -> Room {
  claim succeeds == is_flawless(plan)
  claim if succeeds { result.plan == plan }

  nora_start = find_mark(plan, :nora)
  aron_start = find_mark(plan, :aron)
  nora_mat = find_mark(plan, :nora_mat)
  aron_mat = find_mark(plan, :aron_mat)
  first_mirror = mirror_between(nora_start, aron_start) else fail Flaw.not_lined_up
  Room { plan, nora_start, aron_start, nora_mat, aron_mat, first_mirror }
}

// This is none if the text isn't a plan, or if the plan has a flaw.
pub fn from_code(text: Str) -> Room? {
  Room(try plan.parse(text)) catch _ { return none }
}

fn find_mark(plan: Plan, mark: Tile) -> Square {
  claim if succeeds { is_only_at(plan, mark, result) }
  claim if fails {
    every square: Square { not is_only_at(plan, mark, square) }
  }

  found = plan.squares().filter(square => plan.tile(square) == some(mark))
  if found.size > 1 { fail Flaw.repeated(mark) }
  found.first() else fail Flaw.missing(mark)
}
