// The game that's being played.
import router
import extra/undo
import ./attempt { Attempt }
import ./levels { Level }
import ./position { Move }
import ./progress
import ./routine { Routine }

pub var level = levels.all[0]
pub var routine = Routine(levels.all[0].room)

pub var history = undo.History<Routine>.new()

pub live offer = if @routine.is_finished() { none } else { @routine.position.offer() }
pub live is_offer_same_slant = @offer?.slant == some(@routine.position.mirror.slant)

// What the player did last. `beat` counts such events, so that the same one twice is shown twice.
pub type Event = opened | tried(Attempt) | declared | no_offer | undone | redone | restarted
pub var latest = Event.opened
pub var beat = 0

fn report(take event: Event) {
  @latest = event
  @beat += 1
}

task follow_address {
  restart on router.url

  @level = levels.find(router.query("room") else "")
    else return router.replace("?room={progress.first_unfinished().id}")

  @routine = Routine(@level.room)
  @history.clear()
  report(:opened)
}

pub fn go_to(level: Level) { router.push("?room={level.id}") }

pub fn make(move: Move) {
  if @routine.is_finished() { return }
  before = copy @routine
  is_made = @routine.perform(move)
  if is_made { @history.record(before) }
  report(match move {
    :tumble(direction) => :tried(Attempt(before.room.plan, before.position, direction))
    :declare => if is_made { :declared } else { :no_offer }
  })

  if @routine.is_finished() { progress.record(@level, @routine.moves.size) }
}

pub fn take_back() {
  if @history.undo(edit @routine) { report(:undone) }
}

pub fn redo() {
  if @history.redo(edit @routine) { report(:redone) }
}

// This can be undone too, so a slip of the finger loses nothing.
pub fn start_over() {
  if @routine.moves.is_empty() { return }
  @history.record(@routine)
  @routine = Routine(@routine.room)
  report(:restarted)
}
