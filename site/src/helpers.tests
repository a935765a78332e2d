import ./position { Move }
import ./room { Room }

pub fn room_of(code: Str) -> Room { room.from_code(code) else panic("{code} isn't a room") }

// Reads moves such as "UURM", where M declares a mirror.
pub fn moves_of(letters: Str) -> List<Move> {
  letters.bytes.map(letter => match letter {
    'U' => Move.tumble(:up)
    'R' => Move.tumble(:right)
    'D' => Move.tumble(:down)
    'L' => Move.tumble(:left)
    'M' => Move.declare
    else => panic("{letters} aren't all moves")
  })
}
