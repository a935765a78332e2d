import ./helpers { moves_of, room_of }

// This is none if one of the moves would change nothing.
fn played(code: Str, letters: Str) -> Position? {
  room = room_of(code)
  var position = start(room)
  for move in moves_of(letters) { position = try position.after(room.plan, move) }
  position
}

fn twins_after(code: Str, letters: Str) -> Text {
  position = played(code, letters) else return "refused"
  [position.nora, position.aron]
    .map(it => "{it.square.x + 1},{it.square.y + 1} {it.pose.name}")
    .join(" / ")
}

test "Aron copies Nora, and both go from feet to hands to back to feet" {
  code = "N...A-.....-n...a"
  expect twins_after(code, "R") == "2,1 hands / 4,1 hands"
  expect twins_after(code, "RD") == "2,2 back / 4,2 back"
  expect twins_after(code, "RDL") == "1,2 feet / 5,2 feet"
}

test "furniture stops either twin alone, who stays the same way up" {
  expect twins_after("N...A-t....-n...a", "D") == "1,1 feet / 5,2 hands"
  expect twins_after("N...A-....t-n...a", "D") == "1,2 hands / 5,1 feet"
}

test "a pretend jack stops either twin alone, even on a mat" {
  expect twins_after("N..tA-.....-.n.j.-a....", "RDD") == "2,2 back / 5,3 back"
  expect twins_after("Nt..A-.....-.j.a.-n....", "RDD") == "1,3 back / 4,2 back"
}

test "a move that neither twin can make is refused" {
  expect twins_after("N.A-...-n.a", "U") == "refused"
  expect twins_after("N.A-...-n.a", "R") == "refused"
  expect twins_after("NA.-...-n.a", "R") == "refused"
}

test "a twin can follow the other into a square only as it's left" {
  position = Position {
    nora: Twin { square: Square { x: 1, y: 0 } },
    aron: Twin { square: Square { x: 1, y: 1 } },
    mirror: Mirror { slant: :vertical, offset: 0 },
  }

  followed = position.tumbled(room_of("N.A-...-n.a").plan, :down)
  expect (followed.nora.square.y, followed.aron.square.y) == (1, 2)
  expect position.tumbled(room_of("N.A-...-nta").plan, :down) == position
}

test "a mirror is offered only when the twins line up in a new way" {
  code = "N.A.-t...-....-n..a"
  expect played(code, "M") is none
  expect played(code, "DM") is none
  expect played(code, "DDM")?.mirror == Mirror { slant: :rising, offset: 4 }
  expect played(code, "DDMM") is none
}

test "a new mirror changes how Aron copies" {
  code = "N.A.-t...-....-n..a"
  expect twins_after(code, "DDR") == "2,1 hands / 2,3 feet"
  expect twins_after(code, "DDMR") == "2,1 hands / 3,2 feet"
}

test "the same row offers a new mirror once its middle has shifted" {
  expect played("N..tA-.....-n...a", "RM")?.mirror == Mirror { slant: :vertical, offset: 5 }
}

test "the finish needs both twins upright on their own mats" {
  expect is_won("N.A-...-...-n.a", "DDD")
  expect not is_won("N.A-...-...-a.n", "DDD")
  expect not is_won("N.A-...-n.a", "DD")
  expect not is_won("N.A-...-..a-n.t", "DDD")
}

fn is_won(code: Str, letters: Str) -> Bool {
  (played(code, letters) else panic("a move was refused")).is_finish(room_of(code))
}
