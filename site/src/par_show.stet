// After a finish, the twins can show off the par routine.
import ./events
import ./progress
import ./room { Room }
import ./routine { Routine }
import ./solver

// As much of the par routine as has been shown. This is none unless the show is on.
pub var shown: Routine? = none
pub live is_on = @shown is not none

pub action start(room: Room) {
  skip if running

  claim never uses progress.record

  var so_far = Routine(room)
  moves = solver.par_routine(room) else panic("a room with no finish was opened")
  @shown = so_far
  events.report(:show_began)
  for move in moves {
    await sleep(900ms)
    before = copy so_far
    events.report_move(before, move, so_far.perform(move))
    @shown = so_far
  }

  await sleep(2s)
  end()
}

// This does nothing unless the show is on.
pub fn stop() {
  start.stop()
  end()
}

fn end() {
  if @shown.take() is not none { events.report(:show_ended) }
}
