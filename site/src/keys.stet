// The keyboard.
import widgets/shortcuts { Command }
import ./game
import ./geometry { Direction }

type Action = tumble(Direction) | declare

const commands: List<Command<Action>> = [
  Command { id: :tumble(:up), label: "Somersault up", keys: "up" },
  Command { id: :tumble(:right), label: "Somersault right", keys: "right" },
  Command { id: :tumble(:down), label: "Somersault down", keys: "down" },
  Command { id: :tumble(:left), label: "Somersault left", keys: "left" },
  Command { id: :declare, label: "Declare a new mirror", keys: "m" },
]

var listener = shortcuts.Listener()

pub fn press(event: KeyEvent) {
  chosen = @listener.press(event, commands) else return
  match chosen {
    // Every move counts, so a key that's held a little too long makes only one.
    :tumble(direction) => if not event.repeat { game.tumble(direction) }
    :declare => if not event.repeat { game.declare() }
  }
}
