// The playroom itself. A square is 100 units wide, and the origin is the middle of the top left
// one.
import ./furniture { Piece }
import ./geometry { Square }
import ./plan { Plan, longest_side }

pub const unit = 100

const back_wall = 84
const side_wall = 14

// The transform that puts a drawing on a square.
pub fn onto(square: Square) -> Text { "translate({square.x * unit} {square.y * unit})" }

// The square under the pointer, for an event on a Playroom. It may be beyond the walls.
pub fn square_under(plan: Plan, event: PointerEvent) -> Square {
  scale = F64(plan.width * unit + 2 * side_wall) / event.width
  Square { x: squares_in(event.x * scale, side_wall), y: squares_in(event.y * scale, back_wall) }
}

fn squares_in(distance: F64, wall: Int) -> Int {
  ((distance - F64(wall)) / F64(unit)).floor().to_int_clamped(-1, longest_side)
}

// An SVG of the room and all that's fixed in it. The children are drawn on top.
pub view Playroom(plan: Plan, children: view(), ...svg) {
  live width = plan.width * unit + 2 * side_wall
  live height = plan.height * unit + back_wall + side_wall
  left = -unit / 2 - side_wall
  top = -unit / 2 - back_wall

  <svg
    class="playroom"
    viewBox="{left} {top} {@width} {@height}"
    style.--shape={F64(@width) / F64(@height)}
    ...
  >
    <rect class="walls" x={left} y={top} width={@width} height={@height}/>
    <g transform="translate({-unit / 2} {-unit / 2})"><BackWall squares={plan.width}/></g>
    for square in plan.squares() key (square.x, square.y) {
      <rect
        class="floor"
        class.darker={(square.x + square.y) % 2 == 1}
        transform={onto(square)}
        x="-50"
        y="-50"
        width="100"
        height="100"
      />
    }
    <rect class="shadow" x="-50" y="-50" width={plan.width * unit} height="7"/>
    <Furnishings plan={plan}/>
    children()
  </svg>
}

view Furnishings(plan: Plan) {
  for square in plan.squares() key (square.x, square.y) {
    tile = plan.tile(square) else continue
    if tile is not :floor | :nora | :aron {
      <g transform={onto(square)}>
        <Piece
          tile={tile}
          joins_left={plan.tile(square.step(:left)) == some(tile)}
          joins_right={plan.tile(square.step(:right)) == some(tile)}
        />
      </g>
    }
  }
}

// Its origin is where it meets the floor, on the left.
view BackWall(squares: Int) {
  width = squares * unit

  <rect class="wallpaper" y="-74" width={width} height="74"/>
  for stripe in 0..squares * 3 {
    <rect class="stripe" x={stripe * unit / 3 + 9} y="-74" width="15" height="74"/>
  }
  <rect class="skirting" y="-11" width={width} height="11"/>
  for swag in 0..squares {
    <g class="bunting" transform="translate({swag * unit} -70)">
      <path d="M0 0q50 30 100 0" fill="none"/>
      <path class="flag-{swag * 3 % 4}" d="M10 5l22 8l-19 21Z"/>
      <path class="flag-{(swag * 3 + 1) % 4}" d="M38 14h24l-12 26Z"/>
      <path class="flag-{(swag * 3 + 2) % 4}" d="M68 13l22 -8l-3 29Z"/>
    </g>
  }
}
