import ./helpers { room_of }
import ./model { Floor }

// Their columns and rows, counted from 1.
fn cast_at_start(code: Str) -> List<(Int, Int)> {
  room = room_of(code)
  pretend_jacks(room.plan, room.first_mirror).map(square => (square.x + 1, square.y + 1))
}

test "a jack casts a pretend jack from either side, even onto a mat" {
  expect cast_at_start("N...A-j....-n...a") == [(5, 2)]
  expect cast_at_start("N...A-...j.-n...a") == [(2, 2)]
  expect cast_at_start("N...A-.....-nj.a.") == [(4, 3)]
}

test "a jack casts none from the glass, onto furniture or beyond a wall" {
  expect cast_at_start(each("N.A-.j.-n.a", "N.A-j.t-n.a", "N.A-j.j-n.a", "N.A.-...j-n.a.")) == []
}

test "the pretend jacks are the model's, in a room of each size" {
  (width, height) = (each(3..=7), each(3..=7))
  code = model.jumbled_code(u32(each(0..20)), width, height, jacks: width + height - 4)
  expect cast_at_start(code) == Floor(code).pretend_jacks(Floor(code).start().mirror)
}
