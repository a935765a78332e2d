test "a plan is read row by row, and ends at its walls" {
  plan = parse("N..s\n.t..\n..aA") else panic("no plan")
  expect (plan.width, plan.height) == (4, 3)
  expect plan.tile(Square { x: 3, y: 0 }) == some(Tile.sofa)
  expect plan.tile(Square { x: 2, y: 2 }) == some(Tile.aron_mat)
  expect plan.tile(Square { x: 4, y: 0 }) is none and plan.tile(Square { x: 0, y: -1 }) is none
  expect plan.code() == "N..s-.t..-..aA"
}

test "furniture and walls are in the way, but mats and starting squares aren't" {
  plan = parse("NAn-a.s-bct") else panic("no plan")
  expect plan.squares().map(square => plan.is_clear(square))
    == [true, true, true, true, true, false, false, false, false]
  expect not plan.is_clear(Square { x: -1, y: 1 })
}

test "each kind of furniture is read from its own letter, and is in the way" {
  plan = parse("sbct-dkhu-pjjj") else panic("no plan")
  expect plan.squares().filter_map(square => plan.tile(square))
    == [:sofa, :shelf, :chest, :teddy, :drum, :blocks, :horse, :house, :plant, :jack, :jack, :jack]
  expect not plan.squares().any(square => plan.is_clear(square))
}

test "text that isn't a plan is refused" {
  text = each("", "-", "...-...", "..-..-..", "...-....-..", "...-.?.-...", "é.-...-...")
  expect parse(text) is none
}

test "a side can be seven squares long, but not eight" {
  expect parse(".......-".repeat(7)) is not none
  expect parse(".......-".repeat(8)) is none
  expect parse("........-".repeat(7)) is none
}

test "any plan reads back from its code" (width: Side, height: Side, some_tiles: List<Tile>) {
  tiles = List.filled_by(width * height, i => some_tiles.get(i) else Tile.floor)
  plan = Plan { width, height, tiles }
  expect parse(plan.code()) == plan
}

test "no text makes the reader panic" (text: Text) { _ = parse(text) }

test "putting down a mark moves it, and putting down furniture adds more" {
  var plan = parse("N.A-t..-n.a") else panic("no plan")
  plan.put(Square { x: 1, y: 0 }, :nora)
  plan.put(Square { x: 2, y: 1 }, :teddy)
  expect plan.code() == ".NA-t.t-n.a"
}

test "resizing keeps the top left corner" {
  plan = parse("N.At-t..s-n.ad") else panic("no plan")
  expect plan.resized(3, 4).code() == "N.A-t..-n.a-..."
  expect plan.resized(5, 3).code() == "N.At.-t..s.-n.ad."
}
