// Moving the twins by a tap or a swipe on the playroom.
import extra/gestures
import ./game
import ./geometry { Direction, Square }
import ./position { Position }
import ./scenery

// A drag of fewer pixels than this is neither a tap nor a swipe.
const shortest_swipe = 24.0

var pointers = gestures.Pointers.new()
var dragged = (0.0, 0.0)
var hovered: Square? = none

// The somersault that a click would make.
pub live aim: Direction? = if @hovered is some(square) {
  direction_to(game.routine.position, square)
} else {
  none
}

// The move that sends a twin to the square next to her or him. If it's next to both, Nora leads.
fn direction_to(position: Position, square: Square) -> Direction? {
  if Direction.all.first_where(way => position.nora.square.step(way) == square) is some(way) {
    return way
  }

  Direction.all.first_where(way => position.aron.square.step(position.copied(way)) == square)
}

fn swiped(dx: F64, dy: F64) -> Direction? {
  if max(dx.abs(), dy.abs()) < shortest_swipe { return none }
  if dx.abs() > dy.abs() {
    return if dx > 0.0 { :right } else { :left }
  }

  if dy > 0.0 { :down } else { :up }
}

fn square_under(event: PointerEvent) -> Square {
  scenery.square_under(game.routine.room.plan, event)
}

pub fn press(event: PointerEvent) {
  if event.button != 0 { return }
  @pointers.press(event)
  @dragged = (0.0, 0.0)
}

pub fn move(event: PointerEvent) {
  if @pointers.move(event) is some(motion) and motion.pointer_count == 1 {
    @dragged = (@dragged.0 + motion.dx, @dragged.1 + motion.dy)
  }

  @hovered = if @pointers.count() == 0 { square_under(event) } else { none }
}

pub fn lift(event: PointerEvent) {
  chosen = if @pointers.lift(event) {
    direction_to(game.routine.position, square_under(event))
  } else {
    swiped(@dragged.0, @dragged.1)
  }

  @dragged = (0.0, 0.0)
  leave()
  if chosen is some(direction) { game.make(:tumble(direction)) }
}

pub fn cancel(event: PointerEvent) {
  @pointers.cancel(event)
  @dragged = (0.0, 0.0)
}

pub fn leave() { @hovered = none }
