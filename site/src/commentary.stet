// The line under the playroom, which says what just happened. Screen readers read it out.
import ./events
import ./game
import ./glass
import ./position { Move }

pub view Commentary() { <p class="commentary" role="status">{comment()}</p> }

fn comment() -> Text {
  routine = game.routine
  if routine.is_finished() { return "Both twins are upright on their own mats!" }

  match events.latest {
    :show_began => "Watch closely…"
    :arrived | :show_ended => "Lead Nora with the arrows, a swipe, or a tap beside her."
    :carried_on => "Carrying on from where you left off."
    :tried(attempt) => attempt.description(routine.room.plan)
    :declared => "“The mirror's here now!” It {glass.effect(routine.position.mirror.slant)}."
    :no_offer if routine.position.is_lined_up() => "The mirror is already halfway between them."
    :no_offer => "For a new mirror, the twins have to share a row, a column or a diagonal."
    :undone => "Taken back."
    :redone => "Done again."
    :restarted => "Back to the start."
    :hinted(none) => "There's no way to finish from here. Undo, or restart."
    :hinted(some(moves)) =>
      "{advice(moves[0])} From here you can finish in {moves.size.with_noun("move", "moves")}."
  }
}

fn advice(move: Move) -> Text {
  match move {
    :tumble(direction) => "Send Nora {direction.name}."
    :declare => "Declare the new mirror."
  }
}
