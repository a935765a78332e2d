// Makes up new rooms, by scattering furniture until the result is worth playing.
import random
import ./plan { Tile }
import ./room { Room }
import ./solver

const width = 6
const height = 5
const furniture_count = 8

// Where jacks are allowed, a room is equally likely to have each of these counts.
const jack_counts = [0, 0, 1, 2]

pub fn any_room(allows_jacks: Bool) -> Room {
  room_from(u32(Random.below(1_000_000_000)), allows_jacks)
}

fn room_from(seed: u32, allows_jacks: Bool) -> Room {
  var rng = random.new(seed)

  // This is settled first, or whichever count is more often worth playing would come up more often.
  jacks = if allows_jacks { jack_counts[rng.below(jack_counts.size)] } else { 0 }
  kinds = Tile.all.filter(tile => tile.role == :furniture and tile != :jack)
  loop {
    var tiles = Tile.all.filter(tile => tile.role == :mark)
    tiles.grow_by(jacks, :jack)
    for _ in jacks..furniture_count { tiles.push(kinds[rng.below(kinds.size)]) }
    tiles.grow_by(width * height - tiles.size, :floor)
    rng.shuffle(edit tiles)
    scattered = Room(plan.of_tiles(width, height, tiles)) catch _ { continue }
    if is_worth_playing(scattered) { return scattered }
  }
}

fn is_worth_playing(room: Room) -> Bool {
  moves = solver.par_routine(room) else return false
  7 <= moves.size <= 13 and moves.any(move => move is :declare)
}
