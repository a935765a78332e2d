// The room that's open, and the player's routine in it. arrival.stet decides when one opens.
import extra/undo
import ./events
import ./levels
import ./par_show
import ./pause
import ./position { Move }
import ./progress
import ./puzzle { Puzzle }
import ./routine { Routine }
import ./unfinished

// This is none until the address has named a puzzle.
var opened: Puzzle? = none
pub live current = @opened else puzzle.of_level(levels.all[0])
var own = Routine(levels.all[0].room)

// While the twins show off the par routine, it's drawn in place of the player's own.
pub live routine = par_show.shown else @own
pub live takes_moves = not @own.is_finished() and not par_show.is_on

var undo_steps = undo.History<Routine>.new()
pub live can_undo = @undo_steps.can_undo()
pub live can_redo = @undo_steps.can_redo()

pub live offer = if @routine.is_finished() { none } else { @routine.position.offer() }
pub live is_offer_same_slant = @offer?.slant == some(@routine.position.mirror.slant)

pub fn is_open(named: Puzzle) -> Bool { @opened is not none and @current == named }

pub fn is_out_of_date() -> Bool {
  @opened is not none and not unfinished.is_up_to_date(@current, @own)
}

// Moves that were kept are made again, so they have to keep to the rules, and can be undone.
pub fn open(named: Puzzle) {
  @opened = named
  @own = Routine(named.room)
  @undo_steps.clear()
  for move in unfinished.take_up(named).moves { _ = perform(move) }
}

// Returns false if the move doesn't count.
fn perform(move: Move) -> Bool {
  before = copy @own
  is_made = @own.perform(move)
  if is_made { @undo_steps.record(before) }
  is_made
}

// Every change that the player makes to the routine ends here.
fn keep() {
  unfinished.keep(@current, @own)
  if @own.is_finished() { pause.start() } else { pause.end() }
}

pub fn make(move: Move) {
  if not @takes_moves { return }
  before = copy @own
  is_made = perform(move)
  keep()
  events.report_move(before, move, is_made)
  if is_made and @current.level_won_by(@own) is some(level) { progress.record(level, @own) }
}

pub fn take_back() {
  if par_show.is_on or not @undo_steps.undo(edit @own) { return }
  keep()
  events.report(:undone)
}

pub fn redo() {
  if par_show.is_on or not @undo_steps.redo(edit @own) { return }
  keep()
  events.report(:redone)
}

// This can be undone too, so a slip of the finger loses nothing.
pub fn start_over() {
  if @own.moves.is_empty() or par_show.is_on { return }
  @undo_steps.record(@own)
  @own = Routine(@own.room)
  keep()
  events.report(:restarted)
}
