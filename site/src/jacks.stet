// The twins pretend that each jack-in-the-box has a reflection too, which gets in their way.
import ./geometry { Mirror, Square, are_reflections }
import ./plan { Plan, Tile }

pub fn has_pretend_jack(plan: Plan, mirror: Mirror, square: Square) -> Bool {
  claim result
    == (plan.is_clear(square) and any jack: Square {
      plan.tile(jack) == some(Tile.jack) and are_reflections(mirror, jack, square)
    })

  plan.is_clear(square) and mirror.image(square) is some(other) and plan.tile(other) is some(:jack)
}

// Whether a twin could land here while this mirror stands, if the other weren't in the way.
pub fn is_free(plan: Plan, mirror: Mirror, square: Square) -> Bool {
  plan.is_clear(square) and not has_pretend_jack(plan, mirror, square)
}

pub fn pretend_jacks(plan: Plan, mirror: Mirror) -> List<Square> {
  claim every square: Square { result.has(square) == has_pretend_jack(plan, mirror, square) }

  plan.squares().filter(square => has_pretend_jack(plan, mirror, square))
}
