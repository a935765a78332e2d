// The player's try: the latest room that this tab opened from the workshop.
import json { Json }
import storage
import ./draft
import ./place
import ./progress
import ./room { Room }
import ./routine { Routine }
import ./unfinished

// Its plan's code, and what `draft.jumbles` was when it was opened.
data Tryout { code: Text = "", jumbles: Int = 0 }
Tryout is Json

live saved = storage.slot("pretend-mirror-try", Tryout {}, area: :session, shows_notice: false)

// Makes this room the try. Returns true if the place in the last one was carried over to it.
pub fn begin(built: Room) -> Bool {
  claim never uses progress.record
  claim never uses draft.save

  carried = place_in(built)
  @saved.set(Tryout { code: built.plan.code(), jumbles: draft.jumbles })
  unfinished.carry_over(carried else return false)
  true
}

// An unchanged room needs no case of its own, since it's half-played exactly when the try is.
fn place_in(built: Room) -> Routine? {
  if @saved.value.jumbles != draft.jumbles { return none }
  if not unfinished.routine_in_homemade(built).moves.is_empty() { return none }
  tried = try room.from_code(@saved.value.code)
  place.kept(unfinished.routine_in_homemade(tried), built)
}
