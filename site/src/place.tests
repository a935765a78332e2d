import ./helpers { letter_of, moves_of, room_of }

// The moves behind the place that's kept, if one is.
fn kept_moves(before: Str, letters: Str, after: Str) -> Text? {
  left = routine.of_moves(room_of(before), moves_of(letters))
  expect left.moves.size == letters.size
  (try kept(left, room_of(after))).moves.map(move => letter_of(move)).join("")
}

// Here DDM leaves Nora on her back two squares down, and Aron behind the sofa.
const with_sofa = "t...p-.N.A.-..ds.-.....-n...a"

test "a change that's out of the twins' way keeps the player's own moves" {
  changed = each(
    "t..ap-.N.A.-..ds.-.....-n....",
    "t...p-.N.A.-..ds.-j....-n...a",
    "t...p-.N.A.-..dc.-.....-n...a",
    "t...-.N.A-..ds-....-n..a",
  )
  expect kept_moves(with_sofa, "DDM", changed) == "DDM"
}

test "no place is kept in furniture, on a pretend jack or beyond a wall" {
  changed =
    each("t...p-.N.A.-..ds.-.c...-n...a", "t...p-.N.A.-..ds.-...j.-n...a", "tn.ap-.N.A.-..ds.")
  expect kept_moves(with_sofa, "DD", changed) is none
}

test "no place is kept that as many moves can't lead to" {
  changed = each(
    // Nothing stops Aron any more.
    "t...p-.N.A.-..d..-.....-n...a",
    // Nora's way is blocked.
    "t...p-.N.A.-.cds.-.....-n...a",
    // The twins start somewhere else.
    "tN.Ap-.....-..ds.-.....-n...a",
  )
  expect kept_moves(with_sofa, "DDM", changed) is none
}

test "a room that was left finished, or at its start, has no place to keep" {
  expect kept_moves("N.A-...-...-n.a", each("", "DDD"), "NtA-...-...-...-n.a") is none
  expect kept_moves("N.A-...-...-n.a", "DD", "NtA-...-...-...-n.a") == "DD"
}

test "no place is kept that's the changed room's finish, or that lies past it" {
  expect kept_moves("N.A-...-...-...-n.a", each("DDD", "DDDD"), "N.A-...-...-n.a-...") is none
}
