// Moving the twins by a tap or a swipe on the playroom.
import router
import extra/gestures
import ./game
import ./geometry { Direction, Square }
import ./position { Position }
import ./scenery
import ./second_press

// A drag of fewer pixels than this is neither a tap nor a swipe.
const shortest_swipe = 24.0

var pointers = gestures.Pointers.new()
var hovered: Square? = none

// How far a swipe has gone. It's none from when a second finger comes down until all have lifted.
var dragged: (F64, F64)? = none

// A touch belongs to the room that it began in, and once that has gone, its end may never be heard.
task forget_pointers {
  restart on router.url

  @pointers = gestures.Pointers.new()
  @dragged = none
  leave()
}

// The somersault that a click would make.
pub live aim: Direction? = if @hovered is some(square) {
  direction_to(game.routine.position, square)
} else {
  none
}

// The move that sends a twin to the square next to her or him. If it's next to both, Nora leads.
fn direction_to(position: Position, square: Square) -> Direction? {
  if Direction.all.first_where(way => position.nora.square.step(way) == square) is some(way) {
    return way
  }

  Direction.all.first_where(way => position.aron.square.step(position.copied(way)) == square)
}

fn swiped(dx: F64, dy: F64) -> Direction? {
  if max(dx.abs(), dy.abs()) < shortest_swipe { return none }
  if dx.abs() > dy.abs() {
    return if dx > 0.0 { :right } else { :left }
  }

  if dy > 0.0 { :down } else { :up }
}

fn square_under(event: PointerEvent) -> Square {
  scenery.square_under(game.routine.room.plan, event)
}

pub fn press(event: PointerEvent) {
  if event.button != 0 { return }
  @pointers.press(event)
  @dragged = if @pointers.count() == 1 { (0.0, 0.0) } else { none }
}

pub fn move(event: PointerEvent) {
  if @pointers.move(event) is some(motion) and @dragged is some((dx, dy)) {
    @dragged = (dx + motion.dx, dy + motion.dy)
  }

  @hovered = if @pointers.count() == 0 { square_under(event) } else { none }
}

pub fn lift(event: PointerEvent) {
  chosen = if @pointers.lift(event) {
    if second_press.is_second_press() {
      none
    } else {
      direction_to(game.routine.position, square_under(event))
    }
  } else if @dragged is some((dx, dy)) {
    swiped(dx, dy)
  } else {
    none
  }

  @dragged = none
  leave()
  if chosen is some(direction) { game.make(:tumble(direction)) }
}

pub fn cancel(event: PointerEvent) {
  @pointers.cancel(event)
  @dragged = none
}

pub fn leave() { @hovered = none }
