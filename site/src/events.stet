// What has just happened in the playroom, which the page describes, acts out and sounds.
import ./attempt { Attempt }
import ./position { Move }
import ./routine { Routine }
import ./sounds

pub type Event =
  // The player has come to a room, or to one that has just been given their place.
  | arrived
  | carried_on
  | tried(Attempt)
  | declared
  | no_offer
  | undone
  | redone
  | restarted
  // A shortest way to finish from here, if there is one.
  | hinted(List<Move>?)
  | show_began
  | show_ended

pub var latest = Event.arrived

// This counts the events, so that the same one twice is shown twice.
pub var beat = 0

pub fn report(take event: Event) {
  @latest = event
  @beat += 1
}

// Reports and sounds a move, whether or not it counted. Nothing else makes a sound.
pub fn report_move(before: Routine, move: Move, is_made: Bool) {
  match move {
    :tumble(direction) => {
      attempt = Attempt(before.room.plan, before.position, direction)
      sounds.tumble(attempt)
      if attempt.after.is_finish(before.room) { sounds.fanfare() }
      report(:tried(attempt))
    }
    :declare if is_made => {
      sounds.shimmer()
      report(:declared)
    }
    :declare => report(:no_offer)
  }
}
