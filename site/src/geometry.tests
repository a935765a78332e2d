fn at(x: Int, y: Int) -> Square { Square { x, y } }

test "each mirror copies up, right, down and left as a real one would" {
  expect Direction.all.map(way => reflect(:vertical, way)) == [:up, :left, :down, :right]
  expect Direction.all.map(way => reflect(:horizontal, way)) == [:down, :right, :up, :left]
  expect Direction.all.map(way => reflect(:rising, way)) == [:right, :up, :left, :down]
  expect Direction.all.map(way => reflect(:falling, way)) == [:left, :down, :right, :up]
}

test "a row, a column and each diagonal have their own mirror" {
  expect mirror_between(at(1, 2), at(4, 2)) == Mirror { slant: :vertical, offset: 5 }
  expect mirror_between(at(3, 4), at(3, 0)) == Mirror { slant: :horizontal, offset: 4 }
  expect mirror_between(at(0, 1), at(2, 3)) == Mirror { slant: :rising, offset: 6 }
  expect mirror_between(at(0, 3), at(1, 2)) == Mirror { slant: :falling, offset: -4 }
}

test "there's no mirror across a knight's move, or between a square and itself" {
  expect mirror_between(at(0, 0), at(1, 2)) is none
  expect mirror_between(at(2, 2), at(2, 2)) is none
}

test "a square's image is straight across the glass, and as far from it" {
  expect Mirror { slant: :vertical, offset: 5 }.image(at(1, 2)) == at(4, 2)
  expect Mirror { slant: :horizontal, offset: 2 }.image(at(3, 4)) == at(3, -2)
  expect Mirror { slant: :rising, offset: 6 }.image(at(0, 1)) == at(2, 3)
  expect Mirror { slant: :falling, offset: -4 }.image(at(1, 2)) == at(0, 3)
  expect Mirror { slant: :rising, offset: 6 }.image(at(1, 2)) is none
}
