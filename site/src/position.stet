// Where the twins and their mirror are, and what one move does to them.
import json { Json }
import ./geometry {
  Direction, Mirror, Square, are_lined_up, are_reflections, mirror_between, reflect,
}
import ./jacks { has_pretend_jack, is_free }
import ./plan { Plan, Tile }
import ./room { Room }

// Which way up a twin is: what she or he is resting on, and how many somersaults it takes from
// there to be upright. With only two poses, the square would decide the pose, as it does a
// chessboard's colors, and "upright" would be no puzzle.
pub table Pose | to_upright: Int {
  feet         | 0
  hands        | 2
  back         | 1
}

pub table next_pose(pose: Pose) -> Pose {
  :feet  => :hands
  :hands => :back
  :back  => :feet
}

claim every pose: Pose { next_pose(pose).to_upright == (pose.to_upright + 2) % 3 }
claim every pose: Pose { (pose.to_upright == 0) == (pose == :feet) }

pub data Twin { square: Square, pose: Pose = :feet }

pub fn Twin.rolled(self, direction: Direction) -> Twin {
  claim result.square == @square.step(direction)
  claim (@pose, result.pose) is (:feet, :hands) | (:hands, :back) | (:back, :feet)

  Twin { square: @square.step(direction), pose: next_pose(@pose) }
}

pub type Position { pub readonly nora: Twin, pub readonly aron: Twin, pub readonly mirror: Mirror }
  claim @nora.square != @aron.square

pub type Move = tumble(Direction) | declare
Move is Json

pub const all_moves: List<Move> = Direction.all.map(way => Move.tumble(way)) + [Move.declare]

pub fn start(room: Room) -> Position {
  claim room.plan.tile(result.nora.square) == some(Tile.nora) and result.nora.pose == :feet
  claim room.plan.tile(result.aron.square) == some(Tile.aron) and result.aron.pose == :feet
  claim result.mirror == room.first_mirror

  // No room opens already won, or with a mirror to declare.
  claim not result.is_finish(room) and result.offer() is none

  Position {
    nora: Twin { square: room.nora_start },
    aron: Twin { square: room.aron_start },
    mirror: room.first_mirror,
  }
}

pub fn Position.is_finish(self, room: Room) -> Bool {
  claim result
    == (room.nora_mat == @nora.square
      and room.aron_mat == @aron.square
      and @nora.pose.to_upright == 0
      and @aron.pose.to_upright == 0)

  @nora == Twin { square: room.nora_mat } and @aron == Twin { square: room.aron_mat }
}

// The way that Aron goes when Nora goes in `direction`.
pub fn Position.copied(self, direction: Direction) -> Direction {
  reflect(@mirror.slant, direction)
}

// Both twins try a somersault at once, and each completes it unless something is in the way.
pub fn Position.tumbled(self, plan: Plan, direction: Direction) -> Position {
  spec nora_landing = @nora.rolled(direction)
  spec aron_landing = @aron.rolled(reflect(@mirror.slant, direction))
  claim result.nora
    == if completes(plan, @mirror, @nora, nora_landing, @aron, aron_landing) {
      nora_landing
    } else {
      @nora
    }

  claim result.aron
    == if completes(plan, @mirror, @aron, aron_landing, @nora, nora_landing) {
      aron_landing
    } else {
      @aron
    }

  claim result.mirror == @mirror

  nora = @nora.rolled(direction)
  aron = @aron.rolled(@copied(direction))
  if nora.square == aron.square { return self }
  if nora.square == @aron.square and aron.square == @nora.square { return self }

  nora_has_room = is_free(plan, @mirror, nora.square)
  aron_has_room = is_free(plan, @mirror, aron.square)
  nora_goes = nora_has_room and (aron_has_room or nora.square != @aron.square)
  aron_goes = aron_has_room and (nora_has_room or aron.square != @nora.square)
  Position {
    nora: if nora_goes { nora } else { @nora },
    aron: if aron_goes { aron } else { @aron },
    mirror: @mirror,
  }
}

// This doesn't call `is_free`, so that a slip there can't be in the claims too.
spec fn has_room(plan: Plan, mirror: Mirror, square: Square) -> Bool {
  plan.is_clear(square) and not has_pretend_jack(plan, mirror, square)
}

// A somersault needs a free square that the other twin isn't heading for. If the other twin is on
// it, that twin has to be leaving, and not head on.
spec fn completes(
  plan: Plan,
  mirror: Mirror,
  twin: Twin,
  landing: Twin,
  other: Twin,
  other_landing: Twin,
) -> Bool {
  is_other_leaving =
    has_room(plan, mirror, other_landing.square) and other_landing.square != twin.square
  has_room(plan, mirror, landing.square)
    and landing.square != other_landing.square
    and (landing.square != other.square or is_other_leaving)
}

pub fn Position.is_lined_up(self) -> Bool { mirror_between(@nora.square, @aron.square) is not none }

// The new mirror that the twins may declare. It's offered whenever they line up, unless it's the
// one that they already have.
pub fn Position.offer(self) -> Mirror? {
  claim if result is some(mirror) { are_reflections(mirror, @nora.square, @aron.square) }
  claim (result is not none)
    == (are_lined_up(@nora.square, @aron.square)
      and not are_reflections(@mirror, @nora.square, @aron.square))

  mirror = try mirror_between(@nora.square, @aron.square)
  if mirror == @mirror { none } else { mirror }
}

// This is none if the move would change nothing, and so doesn't count.
pub fn Position.after(self, plan: Plan, move: Move) -> Position? {
  claim if move is :tumble(direction) {
    landed = @tumbled(plan, direction)
    if landed == self { result is none } else { result == some(landed) }
  }

  claim if move is :declare { result?.mirror == @offer() }

  next = match move {
    :tumble(direction) => @tumbled(plan, direction)
    :declare => Position { ..self, mirror: try @offer() }
  }

  if next == self { none } else { next }
}

// Neither twin is beyond a wall, in furniture or on a square with a pretend jack.
pub spec fn is_standing_free(plan: Plan, position: Position) -> Bool {
  has_room(plan, position.mirror, position.nora.square)
    and has_room(plan, position.mirror, position.aron.square)
}

// What must never happen, said without regard to how a move is worked out.
pub proof fn no_move_cheats(plan: Plan, before: Position, move: Move, after: Position) {
  require before.after(plan, move) == some(after)

  spec (nora, aron) = (after.nora, after.aron)
  spec (was_nora, was_aron) = (before.nora, before.aron)

  // A twin turns over when, and only when, she or he gets to another square.
  claim (nora.pose != was_nora.pose) == (nora.square != was_nora.square)
  claim (aron.pose != was_aron.pose) == (aron.square != was_aron.square)

  // Nobody lands in furniture or beyond a wall, or passes through the other twin.
  claim nora == was_nora or plan.is_clear(nora.square)
  claim aron == was_aron or plan.is_clear(aron.square)
  claim nora.square != was_aron.square or aron.square != was_nora.square

  // Nobody lands on a pretend jack, and no new mirror puts one where a twin is.
  claim if is_standing_free(plan, before) { is_standing_free(plan, after) }

  // The mirror moves only when it's declared, and then to where the twins face each other across
  // it.
  claim (after.mirror != before.mirror) == (move == Move.declare)
  claim if move == Move.declare {
    nora == was_nora
      and aron == was_aron
      and are_reflections(after.mirror, nora.square, aron.square)
  }

  // Twins who are each other's reflection stay so, until just one of them is stopped.
  claim if nora != was_nora and aron != was_aron {
    are_reflections(before.mirror, was_nora.square, was_aron.square)
      == are_reflections(after.mirror, nora.square, aron.square)
  }
}

// Nobody leaps, or strays from the way that was asked. This is said in plain numbers, so it shares
// neither `step` nor `reflect` with the code.
pub proof fn no_somersault_strays(plan: Plan, before: Position, way: Direction, after: Position) {
  require before.after(plan, :tumble(way)) == some(after)

  spec x = if way == :right { 1 } else if way == :left { -1 } else { 0 }
  spec y = if way == :down { 1 } else if way == :up { -1 } else { 0 }
  claim stays_or_shifts(before.nora, after.nora, x, y)
  claim match before.mirror.slant {
    :vertical => stays_or_shifts(before.aron, after.aron, -x, y)
    :horizontal => stays_or_shifts(before.aron, after.aron, x, -y)
    :rising => stays_or_shifts(before.aron, after.aron, -y, -x)
    :falling => stays_or_shifts(before.aron, after.aron, y, x)
  }
}

spec fn stays_or_shifts(was: Twin, now: Twin, x: Int, y: Int) -> Bool {
  now == was or (now.square.x == was.square.x + x and now.square.y == was.square.y + y)
}
