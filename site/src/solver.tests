import random
import ./helpers { moves_of, room_of }

test "a straight run is found" {
  expect par_routine(room_of("N.A-...-...-n.a")) == moves_of("DDD")
}

test "mats two squares away take six somersaults, to land upright" {
  expect par_routine(room_of("N.A-...-n.a"))?.size == 6
}

test "a room with no finish has no par" {
  expect par_routine(room_of("N.A-sss-n.a")) is none
  expect par_routine(room_of("N.A-...-a.n")) is none
}

test "the largest room can be searched to its end" {
  expect par_routine(room_of("N......-.A.....-.......-..t....-.......-......s-.n...sa")) is none
}

// Spreads out from the start a move at a time, and takes none of the search's short cuts.
fn plain_par(room: Room) -> Int? {
  var reached = Set.of([position.start(room)])
  var newest: List<Position> = [position.start(room)]
  var count = 0
  while not newest.is_empty() {
    if newest.any(it => it.is_finish(room)) { return count }
    var fresh = List<Position>()
    for next in newest.flat_map(it => all_moves.filter_map(move => it.after(room.plan, move))) {
      if not reached.has(next) { fresh.push(next) }
      reached.add(next)
    }

    newest = fresh
    count += 1
  }

  none
}

test "the search agrees with a plain one on jumbled rooms" (seed: u32, is_wide: Bool) {
  var letters = "NAnatt......".bytes.map(letter => "{Char(letter)}")
  var rng = random.new(seed)
  rng.shuffle(edit letters)
  code = letters.chunks(if is_wide { 4 } else { 3 }).map(row => row.join("")).join("-")
  jumbled = room.from_code(code) else return
  expect par_routine(jumbled)?.size == plain_par(jumbled)
}
