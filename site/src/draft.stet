// The room that's being built, which this browser keeps from one visit to the next.
import storage
import extra/undo
import ./geometry { Square }
import ./plan { Plan, Side, Tile }
import ./room { Flaw, Room }
import ./solver

const first_plan = plan.parse("t...p-.N.A.-..d..-.....-n...a") else panic("this isn't a plan")

pub var history = undo.History<Plan>.new()

// Undo mustn't erase what another tab has built.
live saved = storage.slot("pretend-mirror-draft", "", on.outside_change: @history.clear())

pub live current = plan.parse(@saved.value) else first_plan

pub type Verdict = flawed(Flaw) | impossible | playable(par: Int, mirrors: Int)

pub live checked_room = room.from_code(@current.code())
pub live verdict = judge(@current)

fn judge(candidate: Plan) -> Verdict {
  built = Room(candidate) catch flaw { return :flawed(flaw) }
  moves = solver.par_routine(built) else return :impossible
  :playable(moves.size, moves.count(move => move is :declare))
}

// Putting furniture where the same kind already stands takes it away.
pub fn put(square: Square, tile: Tile) {
  is_taken_away = tile.role == :furniture and @current.tile(square) == some(tile)
  var changed = copy @current
  changed.put(square, if is_taken_away { :floor } else { tile })
  change_to(changed)
}

pub fn resize(width: Side, height: Side) { change_to(@current.resized(width, height)) }

pub fn change_to(changed: Plan) {
  if changed == @current { return }
  @history.record(@current)
  save(changed)
}

pub fn take_back() {
  var earlier = copy @current
  if @history.undo(edit earlier) { save(earlier) }
}

pub fn redo() {
  var later = copy @current
  if @history.redo(edit later) { save(later) }
}

fn save(version: Plan) { @saved.set(version.code()) }
