// The keyboard.
import widgets/shortcuts { Command }
import ./game
import ./position { Move }

type Action = play(Move)

const commands: List<Command<Action>> = [
  Command { id: :play(:tumble(:up)), label: "Somersault up", keys: "up" },
  Command { id: :play(:tumble(:right)), label: "Somersault right", keys: "right" },
  Command { id: :play(:tumble(:down)), label: "Somersault down", keys: "down" },
  Command { id: :play(:tumble(:left)), label: "Somersault left", keys: "left" },
  Command { id: :play(:declare), label: "Declare a new mirror", keys: "m" },
]

var listener = shortcuts.Listener()

pub fn press(event: KeyEvent) {
  chosen = @listener.press(event, commands) else return
  match chosen {
    // Every move counts, so a key that's held a little too long makes only one.
    :play(move) => if not event.repeat { game.play(move) }
  }
}
