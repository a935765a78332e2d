// The game that's being played.
import router
import ./attempt { Attempt }
import ./geometry { Direction }
import ./levels { Level }
import ./routine { Routine }

pub var level = levels.all[0]
pub var routine = Routine(levels.all[0].room)

pub live offer = if @routine.is_finished() { none } else { @routine.position.offer() }
pub live is_offer_same_slant = @offer?.slant == some(@routine.position.mirror.slant)

// What the player did last. `beat` counts such events, so that the same one twice is shown twice.
pub type Event = opened | tried(Attempt) | declared | no_offer
pub var latest = Event.opened
pub var beat = 0

fn report(take event: Event) {
  @latest = event
  @beat += 1
}

task follow_address {
  restart on router.url

  @level = levels.find(router.query("room") else "") else levels.all[0]
  @routine = Routine(@level.room)
  report(:opened)
}

pub fn tumble(direction: Direction) {
  if @routine.is_finished() { return }
  report(:tried(Attempt(@routine.room.plan, @routine.position, direction)))
  _ = @routine.perform(:tumble(direction))
}

pub fn declare() {
  if @routine.is_finished() { return }
  report(if @routine.perform(:declare) { :declared } else { :no_offer })
}
