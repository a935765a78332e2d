// A room as it starts, for the workshop, the help and the list of rooms.
import ./acrobat { Acrobat, Who }
import ./geometry { Mirror }
import ./glass { Glass, OnFloor, PretendJacks }
import ./plan { Plan }
import ./scenery { Playroom, onto }

// Without a mirror it has no pretend jacks either. The children are drawn on top.
pub view StartPicture(plan: Plan, mirror: Mirror?, children: view(), ...Playroom) {
  <Playroom plan={plan} ...>
    if mirror is some(first) {
      <PretendJacks mirror={first} plan={plan}/>
      <OnFloor plan={plan}><Glass mirror={first} plan={plan}/></OnFloor>
    }
    <Starters plan={plan}/>
    children()
  </Playroom>
}

view Starters(plan: Plan) {
  for square in plan.squares() key (square.x, square.y) {
    who = match plan.tile(square) {
      some(:nora) => Who.nora
      some(:aron) => Who.aron
      else => continue
    }

    <g transform={onto(square)}><Acrobat who={who} pose={:feet}/></g>
  }
}
