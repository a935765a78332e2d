// A floor plan says what's on each square. It may be unfinished, so see room.stet for one to play
// in.
import ./geometry { Square }

pub const shortest_side = 3
pub const longest_side = 7

pub type Side = Int where shortest_side <= it <= longest_side

// A mark is where a twin starts or finishes. Unlike furniture, it's never in anyone's way.
pub type Role = empty | mark | furniture

pub table Tile | letter: Str | label: Str        | role: Role {
  floor        | "."         | "Bare floor"      | :empty
  nora         | "N"         | "Nora"            | :mark
  aron         | "A"         | "Aron"            | :mark
  nora_mat     | "n"         | "Nora's mat"      | :mark
  aron_mat     | "a"         | "Aron's mat"      | :mark
  sofa         | "s"         | "Sofa"            | :furniture
  shelf        | "b"         | "Bookshelf"       | :furniture
  chest        | "c"         | "Toy chest"       | :furniture
  teddy        | "t"         | "Teddy bear"      | :furniture
  drum         | "d"         | "Drum"            | :furniture
  blocks       | "k"         | "Blocks"          | :furniture
  horse        | "h"         | "Rocking horse"   | :furniture
  house        | "u"         | "Dollhouse"       | :furniture
  plant        | "p"         | "Potted plant"    | :furniture
  jack         | "j"         | "Jack-in-the-box" | :furniture
}

// The tiles go row by row, from the top left.
pub type Plan { pub readonly width: Side, pub readonly height: Side, tiles: List<Tile> }
  claim @tiles.size == @width * @height

pub fn of_tiles(width: Side, height: Side, take tiles: List<Tile>) -> Plan {
  require tiles.size == width * height

  Plan { width, height, tiles }
}

// This is none beyond the walls.
pub fn Plan.tile(self, square: Square) -> Tile? {
  claim (result is not none) == (0 <= square.x < @width and 0 <= square.y < @height)
  claim if result is some(tile) { @tiles.get(square.y * @width + square.x) == some(tile) }

  if not (0 <= square.x < @width and 0 <= square.y < @height) { return none }
  @tiles[square.y * @width + square.x]
}

// Whether this square is inside the walls, and has no furniture.
pub fn Plan.is_clear(self, square: Square) -> Bool {
  // This names every tile, so that a wrong role in the table is caught, even a new tile's.
  claim match @tile(square) {
    some(:floor | :nora | :aron | :nora_mat | :aron_mat) => result
    some(:sofa | :shelf | :chest | :teddy | :drum | :blocks | :horse | :house | :plant | :jack) =>
      not result
    none => not result
  }

  @tile(square) is some(tile) and tile.role != :furniture
}

pub fn Plan.has_jacks(self) -> Bool {
  claim if not result {
    every square: Square { @tile(square) != some(Tile.jack) }
  }

  @tiles.any(tile => tile is :jack)
}

pub fn Plan.squares(self) -> List<Square> {
  claim every square: Square { result.has(square) == (@tile(square) is not none) }
  claim every j in 0..result.size {
    every i in 0..j { result[i] != result[j] }
  }

  squares = List.filled_by(@tiles.size, i => Square { x: i % @width, y: i / @width })
  prove every square: Square {
    if @tile(square) is not none { squares[square.y * @width + square.x] == square }
  }

  squares
}

// Each mark belongs on one square, so putting it down takes it from where it was.
pub fn Plan.put(edit self, square: Square, tile: Tile) {
  require @tile(square) is not none
  claim @tile(square) == some(tile)
  claim every other: Square {
    was = (old self).tile(other)
    is_taken_away = tile.role == :mark and was == some(tile)
    other == square or @tile(other) == if is_taken_away { some(Tile.floor) } else { was }
  }

  if tile.role == :mark {
    @tiles = @tiles.map(other => if other == tile { Tile.floor } else { other })
  }

  @tiles[square.y * @width + square.x] = tile
}

// The right and bottom walls move, and whatever ends up beyond them is lost.
pub fn Plan.resized(self, width: Side, height: Side) -> Plan {
  claim result.width == width and result.height == height
  claim every square: Square {
    if result.tile(square) is some(tile) { tile == (@tile(square) else Tile.floor) }
  }

  tiles = List.filled_by(width * height, i => {
    @tile(Square { x: i % width, y: i / width }) else Tile.floor
  })

  Plan { width, height, tiles }
}

// Reads rows of tiles' letters, with a line break or a dash between rows.
pub fn parse(text: Str) -> Plan? {
  rows = text.replace("-", "\n").lines()
  height = try Side.of(rows.size)
  width = try Side.of(rows[0].size)
  if rows.any(row => row.size != width) { return none }

  var tiles = List<Tile>()
  for letter in rows.join("").bytes {
    tiles.push(try Tile.all.first_where(tile => tile.letter[0] == letter))
  }

  if tiles.size != width * height { return none }
  Plan { width, height, tiles }
}

// The plan on one line, which needs no escaping in a link.
pub fn Plan.code(self) -> Text {
  @tiles.chunks(@width).map(row => row.map(tile => tile.letter).join("")).join("-")
}

// A plan is saved as its code.
pub Plan is Shown {
  fn text(self) -> Text { @code() }
}

pub Plan is FromText {
  fn read(text: Str) -> Plan? { parse(text) }
}
