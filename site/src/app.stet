import browser
import router
import site
import widgets/toasts
import ./address
import ./arrival
import ./builder { Builder }
import ./commentary { Commentary }
import ./game
import ./keys
import ./masthead { Masthead }
import ./panel { Heading, Panel }
import ./stage { Stage }
import ./progress
import ./pointing
import ./draft
import ./second_press
import ./sounds
import ./tryout
import ./unfinished

const config = site.Config { base: "./" }

// Only a move saves a score, and only the player's keys, gestures and buttons make moves.
claim never uses progress.record except [game.make]
claim never uses game.make except [keys.press, pointing.lift, panel.Pad, panel.DeclareButton]

// Whatever opens a room goes by the one function that has a second press ignored.
claim never uses router.push except [address.go_to_room, address.go_to_builder]

// A room opens in just one way.
claim never uses game.open except [arrival.arrive]

// Only the workshop's buttons carry a place over.
claim never uses unfinished.carry_over except [builder.Actions]

// All else that's saved is half-played rooms, the try, the workshop's room and its count of
// Jumbles, and whether the sound is on.
claim never uses Storage.set except [
  progress.record,
  unfinished.keep,
  tryout.begin,
  draft.save,
  draft.jumble,
  sounds.toggle,
]

view Page() {
  <div
    class="page"
    on.mount={second_press.watch(element)}
    on.pointerdown={second_press.press(event)}
    on.pointerup={second_press.lift(event)}
    on.keydown={if not address.is_building { keys.press(event) }}
  >
    <Masthead/>
    if address.is_building { <Builder/> } else { <Game/> }
    <toasts.ToastList/>
  </div>
}

view Game() {
  <title>"{game.current.title()} · The Pretend Mirror"</title>
  <main class="table">
    <Heading/>
    <div class="scene"><Stage/><Commentary/></div>
    <Panel/>
  </main>
}
