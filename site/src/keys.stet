// The keyboard.
import widgets/shortcuts { Command }
import ./game
import ./hints
import ./position { Move }

pub type Action = make(Move) | undo | redo | start_over | hint

pub const commands: List<Command<Action>> = [
  Command { id: :make(:tumble(:up)), label: "Somersault up", keys: "up" },
  Command { id: :make(:tumble(:right)), label: "Somersault right", keys: "right" },
  Command { id: :make(:tumble(:down)), label: "Somersault down", keys: "down" },
  Command { id: :make(:tumble(:left)), label: "Somersault left", keys: "left" },
  Command { id: :make(:declare), label: "Declare a new mirror", keys: "m" },
  Command { id: :undo, label: "Undo", keys: "z" },
  Command { id: :redo, label: "Redo", keys: "y" },
  Command { id: :start_over, label: "Restart", keys: "r" },
  Command { id: :hint, label: "Hint", keys: "h" },
]

// These do the same as some of the above, for hands that expect them.
const alternatives: List<Command<Action>> = [
  Command { id: :make(:tumble(:up)), label: "Somersault up", keys: "w" },
  Command { id: :make(:tumble(:right)), label: "Somersault right", keys: "d" },
  Command { id: :make(:tumble(:down)), label: "Somersault down", keys: "s" },
  Command { id: :make(:tumble(:left)), label: "Somersault left", keys: "a" },
  Command { id: :undo, label: "Undo", keys: "mod+z" },
  Command { id: :redo, label: "Redo", keys: "mod+shift+z" },
]

var listener = shortcuts.Listener()

pub fn press(event: KeyEvent) {
  chosen = @listener.press(event, commands + alternatives) else return
  match chosen {
    // Every move counts, so a key that's held a little too long makes only one.
    :make(move) => if not event.repeat { game.make(move) }
    :undo => game.take_back()
    :redo => game.redo()
    :start_over => game.start_over()
    :hint => if not event.repeat { hints.ask() }
  }
}
