// The workshop's plan, with the plans that Undo and Redo lead to. extra/undo isn't used, since
// what it keeps can't be saved.
import json { Json }
import ./plan { Plan }

// Undo reaches back this many changes.
const most_changes = 1000

// Both lists go from the oldest plan to the newest.
pub type Revisions { earlier: List<Plan>, pub readonly current: Plan, later: List<Plan> }
pub Revisions is Json

pub fn Revisions.new(take current: Plan) -> Revisions {
  claim result.current == current and result.plans() == [current]

  Revisions { earlier: [], current, later: [] }
}

pub fn Revisions.can_undo(self) -> Bool { not @earlier.is_empty() }

pub fn Revisions.can_redo(self) -> Bool { not @later.is_empty() }

spec fn Revisions.plans(self) -> [Plan] { @earlier + [@current] + @later }

pub fn Revisions.change_to(edit self, take changed: Plan) {
  claim @current == changed
  claim if changed == old @current { identical(self, old self) } else { @later.is_empty() }

  // Undo now leads back through the same plans as before, for at least a hundred changes.
  spec past = old @earlier + [old @current]
  claim if changed != old @current {
    min(past.size, 100) <= @earlier.size <= past.size
      and @earlier == past[past.size - @earlier.size..]
  }

  if changed == @current { return }
  @earlier.push(replace(edit @current, changed))
  if @earlier.size > most_changes { @earlier.remove(0) }
  @later.clear()
}

// Undo and Redo take one step along the plans, and neither loses or alters any of them.
pub fn Revisions.undo(edit self) {
  claim @plans() == old @plans()
  claim @earlier.size == max(old @earlier.size - 1, 0)

  previous = @earlier.pop() else return
  @later.insert(0, replace(edit @current, previous))
}

pub fn Revisions.redo(edit self) {
  claim @plans() == old @plans()
  claim @later.size == max(old @later.size - 1, 0)

  if @later.is_empty() { return }
  @earlier.push(replace(edit @current, @later.remove(0)))
}
