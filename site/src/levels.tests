import ./model { Floor }
import ./solver

test "each level's par is the length of its shortest routine" {
  level = all[each(0..all.size)]
  expect solver.par_routine(level.room)?.size == level.par
  floor = Floor(level.room.plan.code())
  expect floor.fewest_moves(floor.start()) == level.par
}

test "a par routine declares a mirror in every level but the warm-up and the first with a jack" {
  level = all[each(0..all.size)]
  moves = solver.par_routine(level.room) else panic("{level.id} can't be finished")
  expect moves.has(:declare) == (level.act != :warm_up and level.id != "seeing-double")
}

test "each level is found by its id, and numbered in order" {
  for i, level in all {
    expect find(level.id)?.title == level.title and level.number() == i + 1
  }

  expect find("attic") is none
}
