import random
import ./helpers { letter_of, moves_of, room_of }
import ./model { Floor, JackCount, Scene }
import ./plan { Side }

// The moves behind the place that's kept, if one is.
fn kept_moves(before: Str, letters: Str, after: Str) -> Text? {
  left = routine.of_moves(room_of(before), moves_of(letters))
  expect left.moves.size == letters.size
  (try kept(left, room_of(after))).moves.map(move => letter_of(move)).join("")
}

// Here DDM leaves Nora on her back two squares down, and Aron behind the sofa.
const with_sofa = "t...p-.N.A.-..ds.-.....-n...a"

test "a change that's out of the twins' way keeps the player's own moves" {
  changed = each(
    "t..ap-.N.A.-..ds.-.....-n....",
    "t...p-.N.A.-..ds.-j....-n...a",
    "t...p-.N.A.-..dc.-.....-n...a",
    "t...-.N.A-..ds-....-n..a",
  )
  expect kept_moves(with_sofa, "DDM", changed) == "DDM"
}

test "no place is kept in furniture, on a pretend jack or beyond a wall" {
  changed =
    each("t...p-.N.A.-..ds.-.c...-n...a", "t...p-.N.A.-..ds.-...j.-n...a", "tn.ap-.N.A.-..ds.")
  expect kept_moves(with_sofa, "DD", changed) is none
}

test "no place is kept that as many moves can't lead to" {
  changed = each(
    // Nothing stops Aron any more.
    "t...p-.N.A.-..d..-.....-n...a",
    // Nora's way is blocked.
    "t...p-.N.A.-.cds.-.....-n...a",
    // The twins start somewhere else.
    "tN.Ap-.....-..ds.-.....-n...a",
  )
  expect kept_moves(with_sofa, "DDM", changed) is none
}

test "a room that was left finished, or at its start, has no place to keep" {
  expect kept_moves("N.A-...-...-n.a", each("", "DDD"), "NtA-...-...-...-n.a") is none
  expect kept_moves("N.A-...-...-n.a", "DD", "NtA-...-...-...-n.a") == "DD"
}

test "no place is kept that's the changed room's finish, or that lies past it" {
  expect kept_moves("N.A-...-...-...-n.a", each("DDD", "DDDD"), "N.A-...-...-n.a-...") is none
}

test "a detour takes just as many moves, and ends with the player's own where it can" {
  (open, blocked) = ("N....A-......-......-n....a", "Ns..sA-......-......-n....a")
  expect kept_moves(open, "RDDLUR", blocked) == "DRDLUR"
  expect kept_moves(open, "RDDLRLRUR", blocked) == "DRDLRLRUR"
}

test "a place isn't kept with some other mirror" {
  // Either way, Aron's one somersault lands him on the third square of the second row.
  expect kept_moves("N...-sA..-n..a", "U", "N.A.-s...-n..a") is none
  expect kept_moves("N.A.-t...-n..a", "D", "N.A.-s...-n..a") == "D"
}

test "a detour may slide the mirror, in a room without jacks too" {
  expect kept_moves("N.A..-.....-.....-n...a", "LDM", "N.As.-.....-.....-n...a") == "DLM"
}

// The scenes that some moves go through in the model, if it counts every one of them.
fn trail(floor: Floor, letters: Str) -> List<Scene> {
  var scenes: List<Scene> = [floor.start()]
  for letter in letters.chars {
    scene = copy scenes[scenes.size - 1]
    next = floor.after(scene, "{letter}")
    if next == scene or floor.is_won(scene) { return [] }
    scenes.push(next)
  }

  scenes
}

// Two squares change places, which may shift a toy, a mat or a twin.
fn shifted(code: Str, edit rng: random.Rng) -> Text {
  loop {
    var letters = concat([code])
    (one, other) = (rng.below(letters.size), rng.below(letters.size))
    if letters[one] == letters[other] or letters[one] == '-' or letters[other] == '-' { continue }
    letters.swap(one, other)
    if Floor(letters.utf8_lossy()).first_mirror() is not none { return letters.utf8_lossy() }
  }
}

type Outcome = own_moves | by_detour | not_kept

// Wanders through a jumbled room, changes it, and compares what's kept with the model.
fn expect_models_place(seed: u32, width: Side, height: Side, jacks: Int) -> Outcome {
  before = model.jumbled_code(seed, width, height, jacks)
  var rng = random.new(seed), letters = ""
  for _ in 0..rng.below(20) {
    longer = letters + model.moves[rng.below(model.moves.size)]
    if not trail(Floor(before), longer).is_empty() { letters = longer }
  }

  scene = trail(Floor(before), letters)[letters.size]
  after = shifted(before, edit rng)
  found = kept_moves(before, letters, after)
  is_half_played = not letters.is_empty() and not Floor(before).is_won(scene)
  expect (found is not none)
    == (is_half_played and Floor(after).scenes_after(letters.size).has(scene))
  moves = found else return :not_kept
  expect moves.size == letters.size and trail(Floor(after), moves).last() == scene
  expect (moves == letters) == (trail(Floor(after), letters).last() == scene)
  if moves == letters { :own_moves } else { :by_detour }
}

test "a place is kept exactly when the model has a way to it, in a room of each size" {
  set_time_limit(120s)
  (width, height) = (each(3..=7), each(3..=7))
  outcomes = List.filled_by(90, i => expect_models_place(u32(i), width, height, i % 3))
  expect Outcome.all.all(outcome => outcomes.has(outcome))
}

test "a place is kept exactly when the model has a way to it, in any room" (
  seed: u32,
  width: Side,
  height: Side,
  jacks: JackCount,
) {
  set_time_limit(120s)
  _ = expect_models_place(seed, width, height, jacks)
}
