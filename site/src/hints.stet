// A hint is an event like any other, so it lasts just until the next one.
import ./events
import ./game
import ./position { Move }
import ./solver

pub fn ask() {
  if game.takes_moves { events.report(:hinted(solver.hint(game.routine))) }
}

// Test this with `is`. In a page, Stet 56 finds any somersault `== some(Move.declare)`.
pub live suggestion: Move? = if events.latest is :hinted(some(moves)) {
  moves.first()
} else {
  none
}
