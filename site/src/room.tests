// Unlike `helpers.room_of`, this fails with the plan's flaw.
fn built_from(code: Str) -> Room { Room(plan.parse(code) else panic("no plan")) }

test "a room finds its marks, and starts with the mirror between the twins" {
  room = built_from("N.a-...-n.A")
  expect (room.nora_start, room.aron_start) == (Square { x: 0, y: 0 }, Square { x: 2, y: 2 })
  expect (room.nora_mat, room.aron_mat) == (Square { x: 0, y: 2 }, Square { x: 2, y: 0 })
  expect room.first_mirror == Mirror { slant: :rising, offset: 4 }
}

test "a plan with a flaw isn't a room" {
  expect built_from("N.A-...-n..") fails Flaw.missing(:aron_mat)
  expect built_from("N.A-N..-n.a") fails Flaw.repeated(:nora)
  expect built_from("N..-..A-n.a") fails Flaw.not_lined_up
  expect from_code("N..-..A-n.a") is none and from_code("N.A-...-n.a") is not none
}
