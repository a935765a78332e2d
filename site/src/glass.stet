// Mirrors, drawn as lines across the floor, and the pretend jacks that they cast.
import ./furniture { Jack }
import ./geometry { Mirror, Slant }
import ./jacks { pretend_jacks }
import ./plan { Plan }
import ./scenery { onto, unit }

// The glass is drawn lying along the x axis, and then turned by this many degrees.
pub table angle(slant: Slant) -> Int {
  :horizontal => 0
  :falling    => 45
  :vertical   => 90
  :rising     => 135
}

pub table effect(slant: Slant) -> Str {
  :vertical   => "swaps left and right"
  :horizontal => "swaps up and down"
  :rising     => "swaps up with right, and down with left"
  :falling    => "swaps up with left, and down with right"
}

// Whatever is drawn in here is cut off at the walls.
pub view OnFloor(plan: Plan, children: view()) {
  (width, height) = (plan.width * unit, plan.height * unit)

  <svg x="-50" y="-50" width={width} height={height} viewBox="-50 -50 {width} {height}">
    children()
  </svg>
}

pub view Glass(mirror: Mirror, plan: Plan) {
  <Laid class="glass" mirror={mirror} plan={plan}>
    <path class="glow" d="M-600 0h1200"/>
    <path class="frame" d="M-600 0h1200"/>
    <path class="pane" d="M-600 0h1200"/>
    <path class="glints" d="M-750 0h1350"/>
  </Laid>
}

// A mirror that the twins could declare.
pub view Outline(mirror: Mirror, plan: Plan) {
  <Laid class="outline" mirror={mirror} plan={plan}><path d="M-600 0h1200"/></Laid>
}

// Each is turned over just as the mirror would turn the real one.
pub view PretendJacks(mirror: Mirror, plan: Plan) {
  for square in pretend_jacks(plan, mirror) key (square.x, square.y) {
    <g class="inked pretend-jack" transform={onto(square)}>
      <g transform="rotate({2 * angle(mirror.slant)}) scale(1 -1)"><Jack/></g>
    </g>
  }
}

// The squares on which a mirror would have pretend jacks, if it were declared.
pub view JackOutlines(mirror: Mirror, plan: Plan) {
  for square in pretend_jacks(plan, mirror) key (square.x, square.y) {
    <rect
      class="jack-outline"
      transform={onto(square)}
      x="-44"
      y="-44"
      width="88"
      height="88"
      rx="16"
    />
  }
}

view Laid(mirror: Mirror, plan: Plan, children: view(), ...g) {
  (x, y) = pivot(mirror, plan)

  <g transform="translate({x} {y}) rotate({angle(mirror.slant)})" ...>children()</g>
}

// A mirror is placed by its nearest point to the middle of the room, so that it swings about there.
fn pivot(mirror: Mirror, plan: Plan) -> (Int, Int) {
  // The point is exactly on the mirror, so none of the divisions has rounded it away.
  claim 2 * mirror.slant.across(result.0, result.1) == mirror.offset * unit

  slant = mirror.slant
  (middle_x, middle_y) = ((plan.width - 1) * unit / 2, (plan.height - 1) * unit / 2)
  gap = mirror.offset * unit / 2 - slant.across(middle_x, middle_y)
  steps = gap / slant.across(slant.across_x, slant.across_y)
  (middle_x + steps * slant.across_x, middle_y + steps * slant.across_y)
}
