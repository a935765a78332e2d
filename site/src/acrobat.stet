// The twins, drawn to fit one square. Aron is drawn as Nora's mirror image, as his name is of hers.
import ./furniture { Moon, Star }
import ./position { Pose, Position, Twin }

pub table Who | title: Str | their: Str | facing: Int {
  nora        | "Nora"     | "her"      | 1
  aron        | "Aron"     | "his"      | -1
}

pub fn Who.twin(self, position: Position) -> Twin {
  if self == :nora { position.nora } else { position.aron }
}

// How far the figure is turned clockwise from standing, in degrees.
pub fn Who.angle(self, pose: Pose) -> Int {
  match pose {
    :feet => 0
    :hands => 180
    :back => -90 * @facing
  }
}

// A limb starts at the body and bends toward its tip. It's drawn as if the twin were standing.
data Limb { start: (Int, Int), bend: (Int, Int), tip: (Int, Int) }

fn limb(start: (Int, Int), bend: (Int, Int), tip: (Int, Int)) -> Limb { Limb { start, bend, tip } }

table arms(pose: Pose) -> List<Limb> {
  :feet  => [limb((-9, 1), (-22, 4), (-30, 12)), limb((9, 1), (22, 4), (30, 12))]
  :hands => [limb((-9, 1), (-33, -12), (-25, -44)), limb((9, 1), (33, -12), (25, -44))]
  :back  => [limb((-9, 1), (-19, 6), (-18, 20)), limb((9, 2), (24, 4), (33, -6))]
}

table legs(pose: Pose) -> List<Limb> {
  :feet  => [limb((-6, 18), (-8, 28), (-9, 38)), limb((6, 18), (8, 28), (9, 38))]
  :hands => [limb((-6, 18), (-12, 30), (-21, 39)), limb((6, 18), (12, 30), (21, 39))]
  :back  => [limb((5, 18), (14, 30), (30, 31)), limb((-5, 18), (-5, 32), (3, 42))]
}

pub view Acrobat(who: Who, pose: Pose, is_cheering: Bool = false) {
  drop = if pose == :back { 18 } else { 0 }

  <g
    class="inked acrobat {who.name}"
    transform="translate(0 {drop}) rotate({who.angle(pose)}) scale({who.facing} 1)"
  >
    for i, leg in legs(pose) key i { <Stretch limb={leg} is_leg={true}/> }
    for i, arm in arms(if is_cheering { :hands } else { pose }) key i { <Stretch limb={arm}/> }
    <rect class="leotard" x="-13" y="-6" width="26" height="29" rx="10"/>
    <g transform="translate(0 10) scale(0.38)">
      if who == :nora { <Star/> } else { <Moon/> }
    </g>
    <Head who={who} is_cheering={is_cheering}/>
  </g>
}

view Stretch(limb: Limb, is_leg: Bool = false) {
  (start, bend, tip) = (limb.start, limb.bend, limb.tip)
  line = "M{start.0} {start.1}Q{bend.0} {bend.1} {tip.0} {tip.1}"

  <path class="limb-edge" d={line}/>
  <path class="limb" d={line}/>
  <circle class={if is_leg { "slipper" } else { "skin" }} cx={tip.0} cy={tip.1} r="5.5"/>
}

view Head(who: Who, is_cheering: Bool) {
  <g transform="translate(0 -22)">
    if who == :nora {
      <circle class="hair" cx="-19" cy="-14" r="8"/>
      <circle class="hair" cx="19" cy="-14" r="8"/>
    } else {
      <path class="hair" d="M-10 -16l1 -10l7 5l5 -7l3 7l8 -2l-3 9Z"/>
    }
    <circle class="skin" r="19"/>
    <path class="hair" d="M-19 0a19 19 0 0 1 38 0q-9 -2 -13 -10q-9 9 -25 10Z"/>
    <path class="cheeks" d="M-12 9h0.1M12 9h0.1"/>
    if is_cheering {
      <path class="face" d="M-10 4q3 -5 6 0M4 4q3 -5 6 0"/>
      <path class="laugh" d="M-5 9h10a5 5 0 0 1 -10 0Z"/>
    } else {
      <path class="eyes" d="M-7 2v2M7 2v2"/>
      <path class="face" d="M-4 10q4 4 8 0"/>
    }
  </g>
}

// A twin as a small picture by itself.
pub view Portrait(who: Who, pose: Pose) {
  <svg class="portrait" viewBox="-54 -54 108 108" aria-hidden="true">
    <Acrobat who={who} pose={pose}/>
  </svg>
}
