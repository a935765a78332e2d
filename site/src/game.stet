// The game that's being played.
import router
import extra/undo
import ./address
import ./attempt { Attempt }
import ./levels { Level }
import ./pause
import ./position { Move }
import ./progress
import ./puzzle { Puzzle }
import ./room { Room }
import ./routine { Routine }
import ./solver
import ./sounds
import ./tryout
import ./unfinished

// This is none until the address has named a puzzle.
var opened: Puzzle? = none
pub live current = @opened else puzzle.of_level(levels.all[0])
var own = Routine(levels.all[0].room)

// While the twins show off the par routine, it's drawn in place of the player's own.
var show: Routine? = none
pub live is_showing = @show is not none
pub live routine = @show else @own
pub live takes_moves = not @own.is_finished() and not @is_showing

pub var history = undo.History<Routine>.new()

pub live offer = if @routine.is_finished() { none } else { @routine.position.offer() }
pub live is_offer_same_slant = @offer?.slant == some(@routine.position.mirror.slant)

// What the player did last. `beat` counts such events, so that the same one twice is shown twice.
pub type Event =
  | opened
  | carried_on
  | tried(Attempt)
  | declared
  | no_offer
  | undone
  | redone
  | restarted
  // A shortest way to finish from here, if there is one.
  | hinted(List<Move>?)

pub var latest = Event.opened
pub var beat = 0

// Test this with `is`. In a page, Stet 56 finds any somersault `== some(Move.declare)`.
pub live suggestion: Move? = if @latest is :hinted(some(moves)) { moves.first() } else { none }

fn report(take event: Event) {
  sound_out(event)
  @latest = event
  @beat += 1
}

fn sound_out(event: Event) {
  if event is :declared { sounds.shimmer() }
  if event is :tried(attempt) {
    sounds.tumble(attempt)
    if attempt.after.is_finish(@own.room) { sounds.fanfare() }
  }
}

// The room that's about to open has just been given the player's place.
var is_carrying_on = false

pub fn try_out(built: Room) {
  @is_carrying_on = tryout.begin(built)
  address.go_to_homemade(built)
}

// The address doesn't change if this room is already open.
pub fn choose(level: Level) {
  if @current.level()?.id == level.id { come_back() }
  address.go_to_level(level)
}

task follow_address {
  restart on router.url

  end_show()
  pause.end()
  if address.is_building { return }
  named = address.named_puzzle() else return address.fall_back()
  if replace(edit @is_carrying_on, false) {
    open(named)
    return report(:carried_on)
  }

  if @opened is not none and named == @current { come_back() } else { open(named) }
}

// Back and Forward needn't change the address. They may also bring this page back just as it was,
// after a later load of it in this tab has played on.
task follow_history {
  loop {
    await Window.wait_for(["pageshow", "popstate"])
    come_back()
  }
}

// What `unfinished.finishes` was when the room was opened, or last changed.
var finishes_known = 0

// The open room is left alone, with its Undo and Redo, only if it's just what this tab has kept,
// which a finish never is, and no other load of the page has finished a room since.
fn come_back() {
  if @opened is none { return }
  kept = unfinished.routine_in(@current)
  if @own.moves == kept.moves and @finishes_known == unfinished.finishes { return }
  end_show()
  pause.end()
  open(@current)
}

// Moves that were kept are made again, so they have to keep to the rules, and can be undone.
fn open(named: Puzzle) {
  @opened = named
  @own = Routine(named.room)
  @history.clear()
  for move in unfinished.routine_in(named).moves { _ = perform(move) }
  @finishes_known = unfinished.finishes
}

// Returns false if the move doesn't count.
fn perform(move: Move) -> Bool {
  before = copy @own
  is_made = @own.perform(move)
  if is_made { @history.record(before) }
  is_made
}

// Every change that the player makes to the routine ends here.
fn keep_and_report(take event: Event) {
  unfinished.keep(@current, @own)
  @finishes_known = unfinished.finishes
  if @own.is_finished() { pause.start() } else { pause.end() }
  report(event)
}

pub fn make(move: Move) {
  if not @takes_moves { return }
  before = copy @own
  is_made = perform(move)
  keep_and_report(event_for(before, move, is_made))
  if is_made and @current.level_won_by(@own) is some(level) { progress.record(level, @own) }
}

fn event_for(before: Routine, move: Move, is_made: Bool) -> Event {
  match move {
    :tumble(direction) => :tried(Attempt(before.room.plan, before.position, direction))
    :declare => if is_made { :declared } else { :no_offer }
  }
}

pub fn take_back() {
  if not @is_showing and @history.undo(edit @own) { keep_and_report(:undone) }
}

pub fn redo() {
  if not @is_showing and @history.redo(edit @own) { keep_and_report(:redone) }
}

// This can be undone too, so a slip of the finger loses nothing.
pub fn start_over() {
  if @own.moves.is_empty() or @is_showing { return }
  @history.record(@own)
  @own = Routine(@own.room)
  keep_and_report(:restarted)
}

pub fn ask_for_hint() {
  if not @takes_moves { return }
  report(:hinted(solver.hint(@own)))
}

pub action show_par() {
  skip if running

  claim never uses progress.record

  var shown = Routine(@own.room)
  moves = solver.par_routine(shown.room) else panic("a room with no finish was opened")
  @show = shown
  report(:opened)
  for move in moves {
    await sleep(900ms)
    before = copy shown
    report(event_for(before, move, shown.perform(move)))
    @show = shown
  }

  await sleep(2s)
  @show = none
  report(:opened)
}

pub fn end_show() {
  show_par.stop()
  @show = none
  report(:opened)
}
