// The room that's being built, which this browser keeps from one visit to the next, with its Undo
// and Redo. Every tab shares them.
import storage
import ./geometry { Mirror, Square }
import ./plan { Plan, Side, Tile }
import ./progress
import ./revisions { Revisions }
import ./room { Flaw, Room }
import ./solver
import ./surprise

const first_plan = plan.parse("t...p-.N.A.-..d..-.....-n...a") else panic("this isn't a plan")

// The room is saved by itself too, so that it opens even if its revisions can't be read.
live saved_room = storage.slot("pretend-mirror-draft", "")
live saved_revisions = storage.slot("pretend-mirror-draft-history", Revisions(first_plan))

// How often Jumble has been pressed, so that a tab can tell if it has been since some earlier time.
live saved_jumbles = storage.slot("pretend-mirror-jumbles", 0, shows_notice: false)
pub live jumbles = @saved_jumbles.value

pub live current = plan.parse(@saved_room.value) else first_plan

// Revisions that lead to some other room, as after a save by an older page, aren't this one's.
pub live changes = if @saved_revisions.value.current == @current {
  @saved_revisions.value
} else {
  Revisions(@current)
}

pub type Verdict = flawed(Flaw) | impossible(Room) | playable(room: Room, par: Int, mirrors: Int)

pub live verdict = judge(@current)

// A plan has a first mirror unless it's flawed, even if it has no finish.
pub live first_mirror: Mirror? = match @verdict {
  :flawed(_) => none
  :impossible(built) | :playable(built, _, _) => built.first_mirror
}

fn judge(candidate: Plan) -> Verdict {
  built = Room(candidate) catch flaw { return :flawed(flaw) }
  moves = solver.par_routine(built) else return :impossible(built)
  :playable(built, moves.size, moves.count(move => move is :declare))
}

// Putting furniture where the same kind already stands takes it away.
pub fn put(square: Square, tile: Tile) {
  save(it => {
    // Another tab may just have moved a wall past this square.
    there = it.current.tile(square) else return
    var changed = copy it.current
    changed.put(square, if tile.role == :furniture and there == tile { :floor } else { tile })
    it.change_to(changed)
  })
}

pub fn resize(width: Side, height: Side) {
  save(it => it.change_to(it.current.resized(width, height)))
}

pub fn jumble() {
  jumbled = surprise.any_room(progress.knows_jacks())
  @saved_jumbles.change(it => it += 1)
  save(it => it.change_to(jumbled.plan))
}

pub fn take_back() { save(it => it.undo()) }

pub fn redo() { save(it => it.redo()) }

fn save(take_step: fn(edit Revisions)) {
  // A tab that hadn't yet heard of another's changes would erase them.
  @saved_room.read_again()
  @saved_revisions.read_again()

  var stepped = copy @changes
  take_step(edit stepped)
  if stepped == @changes { return }
  @saved_revisions.set(stepped)
  @saved_room.set(stepped.current.code())
}
