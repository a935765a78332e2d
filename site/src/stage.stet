// The playroom with the twins in it.
import ./acrobat { Acrobat, Who }
import ./attempt { Attempt }
import ./game
import ./scenery { Playroom, onto, unit }

pub view Stage() {
  <div class="stage">
    <Playroom plan={game.routine.room.plan} role="img" aria-label="The playroom">
      for who in Who.all { <Performer who={who}/> }
    </Playroom>
  </div>
}

// A twin is drawn where the rules have put her at once, and the styles act out how she got there.
// So no move ever has to wait for an animation.
view Performer(who: Who) {
  live twin = who.twin(game.routine.position)

  <g id={who.name} transform={onto(@twin.square)}>
    if game.latest is :tried(attempt) {
      <g
        key={game.beat}
        class={if attempt.is_completed(who) { "tumbling" } else { "bumping" }}
        style.--dx="{attempt.way(who).dx * unit}px"
        style.--dy="{attempt.way(who).dy * unit}px"
        style.--spin="{spin(attempt, who)}deg"
      >
        <Figure who={who}/>
      </g>
    } else {
      <Figure who={who}/>
    }
  </g>
}

view Figure(who: Who) {
  <ellipse class="shadow" cy="41" rx="29" ry="7"/>
  <g class="hop">
    <g class="spin">
      <Acrobat
        who={who}
        pose={who.twin(game.routine.position).pose}
        is_cheering={game.routine.is_finished()}
      />
    </g>
  </g>
}

// The degrees that a twin turns from one pose to the next: at least half a turn, the way she's
// going.
fn spin(attempt: Attempt, who: Who) -> Int {
  way = attempt.way(who)
  sign = if way.dx != 0 { way.dx } else { way.dy * who.facing }
  turn = who.angle(who.twin(attempt.after).pose) - who.angle(who.twin(attempt.before).pose)
  sign * (180 + (sign * turn - 180).floor_mod(360))
}
