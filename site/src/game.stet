// The game that's being played.
import router
import extra/undo
import ./address
import ./events
import ./levels { Level }
import ./par_show
import ./pause
import ./position { Move }
import ./progress
import ./puzzle { Puzzle }
import ./room { Room }
import ./routine { Routine }
import ./tryout
import ./unfinished

// This is none until the address has named a puzzle.
var opened: Puzzle? = none
pub live current = @opened else puzzle.of_level(levels.all[0])
var own = Routine(levels.all[0].room)

// While the twins show off the par routine, it's drawn in place of the player's own.
pub live routine = par_show.shown else @own
pub live takes_moves = not @own.is_finished() and not par_show.is_on

pub var history = undo.History<Routine>.new()

pub live offer = if @routine.is_finished() { none } else { @routine.position.offer() }
pub live is_offer_same_slant = @offer?.slant == some(@routine.position.mirror.slant)

// The room that's about to open has just been given the player's place.
var is_carrying_on = false

pub fn try_out(built: Room) {
  @is_carrying_on = tryout.begin(built)
  address.go_to_homemade(built)
}

// The address doesn't change if this room is already open.
pub fn choose(level: Level) {
  if @current.level()?.id == level.id { come_back() }
  address.go_to_level(level)
}

task follow_address {
  restart on router.url

  clear_the_stage()
  if address.is_building { return }
  named = address.named_puzzle() else return address.fall_back()
  if replace(edit @is_carrying_on, false) {
    open(named)
    return events.report(:carried_on)
  }

  if @opened is not none and named == @current { come_back() } else { open(named) }
}

// Back and Forward needn't change the address. They may also bring this page back just as it was,
// after a later load of it in this tab has played on.
task follow_history {
  loop {
    await Window.wait_for(["pageshow", "popstate"])
    come_back()
  }
}

// What `unfinished.finishes` was when the room was opened, or last changed.
var finishes_known = 0

// The open room is left alone, with its Undo and Redo, only if it's just what this tab has kept,
// which a finish never is, and no other load of the page has finished a room since.
fn come_back() {
  if @opened is none { return }
  kept = unfinished.routine_in(@current)
  if @own.moves == kept.moves and @finishes_known == unfinished.finishes { return }
  clear_the_stage()
  open(@current)
}

// Ends the par show and the pause. The new event replaces the commentary, and any hint.
fn clear_the_stage() {
  par_show.stop()
  pause.end()
  events.report(:arrived)
}

// Moves that were kept are made again, so they have to keep to the rules, and can be undone.
fn open(named: Puzzle) {
  @opened = named
  @own = Routine(named.room)
  @history.clear()
  for move in unfinished.routine_in(named).moves { _ = perform(move) }
  @finishes_known = unfinished.finishes
}

// Returns false if the move doesn't count.
fn perform(move: Move) -> Bool {
  before = copy @own
  is_made = @own.perform(move)
  if is_made { @history.record(before) }
  is_made
}

// Every change that the player makes to the routine ends here.
fn keep() {
  unfinished.keep(@current, @own)
  @finishes_known = unfinished.finishes
  if @own.is_finished() { pause.start() } else { pause.end() }
}

pub fn make(move: Move) {
  if not @takes_moves { return }
  before = copy @own
  is_made = perform(move)
  keep()
  events.report_move(before, move, is_made)
  if is_made and @current.level_won_by(@own) is some(level) { progress.record(level, @own) }
}

pub fn take_back() {
  if par_show.is_on or not @history.undo(edit @own) { return }
  keep()
  events.report(:undone)
}

pub fn redo() {
  if par_show.is_on or not @history.redo(edit @own) { return }
  keep()
  events.report(:redone)
}

// This can be undone too, so a slip of the finger loses nothing.
pub fn start_over() {
  if @own.moves.is_empty() or par_show.is_on { return }
  @history.record(@own)
  @own = Routine(@own.room)
  keep()
  events.report(:restarted)
}
