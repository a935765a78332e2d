test "par earns three stars, and half as many moves again earn two" {
  expect [10, 11, 15, 16].map(moves => stars(moves, 10)) == [3, 2, 2, 1]
}

test "a short room allows one extra round of three somersaults for two stars" {
  expect [3, 6, 7].map(moves => stars(moves, 3)) == [3, 2, 1]
}

test "half of an odd par is rounded down" {
  expect [13, 14].map(moves => stars(moves, 9)) == [2, 1]
}
