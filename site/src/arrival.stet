// What happens when the player comes to a room. Every way there ends in `arrive`.
import router
import ./address
import ./events
import ./game
import ./levels { Level }
import ./par_show
import ./pause
import ./puzzle { Puzzle }
import ./room { Room }
import ./tryout

// The address at the latest arrival.
var last_address: Text? = none

// A link, a reload, and any button that changes the address but doesn't arrive by itself.
task follow_address {
  restart on router.url

  if router.url != @last_address { arrive() }
}

// Back and Forward needn't change the address. They may also bring this page back just as it was,
// after a later load of it in this tab has played on.
task follow_back_and_forward {
  loop {
    await Window.wait_for(["pageshow", "popstate"])
    arrive()
  }
}

// The address doesn't change if this room is already open.
pub fn choose(level: Level) {
  address.go_to_level(level)
  arrive()
}

// "Play this room" arrives at once, without waiting for the task, so that it has the last word.
pub fn try_out(built: Room) {
  is_place_kept = tryout.begin(built)
  address.go_to_homemade(built)
  arrive()
  if is_place_kept { events.report(:carried_on) }
}

// Brings the game in line with the address, and with what this tab has kept. A second call finds
// nothing to do, so it doesn't matter which of the ways above comes first.
fn arrive() {
  if replace(edit @last_address, router.url) != router.url {
    clear_the_stage()

    // The open room waits, as it is, while the player is in the workshop.
    if address.is_building { return }
    named = address.named_puzzle() else return address.fall_back()
    if not game.is_open(named) { return game.open(named) }
  }

  // The room was open already. It's left alone, with its Undo and Redo, unless it's out of date.
  if game.is_out_of_date() {
    clear_the_stage()
    game.open(game.current)
  }
}

// Ends the par show and the pause. The new event replaces the commentary, and any hint.
fn clear_the_stage() {
  par_show.stop()
  pause.end()
  events.report(:arrived)
}
