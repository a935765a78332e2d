import random
import ./helpers { letter_of, moves_of, room_of }
import ./model { Floor, JackCount }
import ./plan { Side }

test "a straight run is found" {
  expect par_routine(room_of("N.A-...-...-n.a")) == moves_of("DDD")
}

test "mats two squares away take six somersaults, to land upright" {
  expect par_routine(room_of("N.A-...-n.a"))?.size == 6
}

test "a room with no finish has no par" {
  expect par_routine(room_of("N.A-sss-n.a")) is none
  expect par_routine(room_of("N.A-...-a.n")) is none
}

test "the largest room can be searched to its end" {
  expect par_routine(room_of("N......-.A.....-.......-..t....-.......-......s-.n...sa")) is none
}

test "the largest room with a jack can be searched to its end" {
  set_time_limit(120s)
  expect par_routine(room_of("ns.....-s......-.......-..N.A..-.......-...j...-......a")) is none
}

test "a shortest finish may slide the mirror, to move a pretend jack" {
  expect par_routine(room_of(".....-a.kj.-A..Nn-.b.d.")) == moves_of("DLUMURR")
}

// Spreads out from the start a move at a time, and takes none of the search's short cuts.
fn plain_par(room: Room) -> Int? {
  var reached = Set.of([position.start(room)])
  var newest: List<Position> = [position.start(room)]
  var count = 0
  while not newest.is_empty() {
    if newest.any(it => it.is_finish(room)) { return count }
    var fresh = List<Position>()
    for next in newest.flat_map(it => all_moves.filter_map(move => it.after(room.plan, move))) {
      if not reached.has(next) { fresh.push(next) }
      reached.add(next)
    }

    newest = fresh
    count += 1
  }

  none
}

test "the search agrees with a plain one on jumbled rooms" (seed: u32, is_wide: Bool) {
  var letters = "NAnatt......".bytes.map(letter => "{Char(letter)}")
  var rng = random.new(seed)
  rng.shuffle(edit letters)
  code = letters.chunks(if is_wide { 4 } else { 3 }).map(row => row.join("")).join("-")
  jumbled = room.from_code(code) else return
  expect par_routine(jumbled)?.size == plain_par(jumbled)
}

// Wanders through a jumbled room, and checks the hint from wherever that ends.
fn expect_models_hint(seed: u32, width: Side, height: Side, jacks: Int = 0) {
  code = model.jumbled_code(seed, width, height, jacks)
  floor = Floor(code)
  var routine = Routine(room_of(code)), scene = floor.start(), rng = random.new(seed)
  for _ in 0..rng.below(40) {
    letter = model.moves[rng.below(model.moves.size)]
    next = if floor.is_won(scene) { scene } else { floor.after(scene, letter) }
    expect routine.perform(moves_of(letter)[0]) == (next != scene)
    scene = next
  }

  found = hint(routine)
  expect found?.size == floor.fewest_moves(scene)
  moves = found else return
  for move in moves { scene = floor.after(scene, letter_of(move)) }
  expect floor.is_won(scene)
}

test "a hint from anywhere is as short as the model's, in a room of each size" {
  set_time_limit(120s)
  (width, height) = (each(3..=7), each(3..=7))
  expect_models_hint(u32(each(0..8) * 100 + width * 10 + height), width, height)
}

test "a hint from anywhere is as short as the model's, in a room of each size with jacks" {
  set_time_limit(120s)
  (width, height, round) = (each(3..=7), each(3..=7), each(1..=4))
  jacks = min(round, width + height - 4)
  expect_models_hint(u32(round * 100 + width * 10 + height), width, height, jacks)
}

test "a hint from anywhere is as short as the model's, in any room" (
  seed: u32,
  width: Side,
  height: Side,
  jacks: JackCount,
) {
  set_time_limit(120s)
  expect_models_hint(seed, width, height, jacks)
}
