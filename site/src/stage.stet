// The playroom with the twins in it.
import ./acrobat { Acrobat, Who }
import ./attempt { Attempt }
import ./events
import ./finish { Confetti }
import ./game
import ./geometry { Direction, Square }
import ./glass { Glass, JackOutlines, OnFloor, Outline, PretendJacks }
import ./jacks { pretend_jacks }
import ./plan { Plan }
import ./pointing
import ./scenery { Playroom, onto, unit }

pub view Stage() {
  <div class="stage">
    <Playroom
      plan={game.routine.room.plan}
      role="img"
      aria-label={in_words(game.routine.room.plan)}
      class.aiming={pointing.aim is not none}
      on.pointerdown={pointing.press(event)}
      on.pointermove={pointing.move(event)}
      on.pointerup={pointing.lift(event)}
      on.pointercancel={pointing.cancel(event)}
      on.pointerleave={pointing.leave()}
    >
      <Mirrors/>
      if pointing.aim is some(direction) and game.takes_moves { <Ghosts direction={direction}/> }
      for who in Who.all { <Performer who={who}/> }
      if game.routine.is_finished() {
        <Confetti square={game.routine.room.nora_mat}/>
        <Confetti square={game.routine.room.aron_mat}/>
      } else {
        for who in Who.all { <Signposts key={events.beat} who={who}/> }
      }
    </Playroom>
  </div>
}

// What's in the room, for someone who can't see it. The panel says where the twins are.
fn in_words(plan: Plan) -> Text {
  var words = "A playroom of {plan.width} columns and {plan.height} rows."
  for square in plan.squares() {
    if plan.tile(square) is some(tile) and tile is not :floor | :nora | :aron {
      words.add(" {tile.label} at {column_and_row(square)}.")
    }
  }

  for square in pretend_jacks(plan, game.routine.position.mirror) {
    words.add(" Pretend jack-in-the-box at {column_and_row(square)}.")
  }

  offer = game.offer else return words
  for square in pretend_jacks(plan, offer) {
    words.add(" The new mirror would put a pretend jack-in-the-box at {column_and_row(square)}.")
  }

  words
}

fn column_and_row(square: Square) -> Text { "column {square.x + 1}, row {square.y + 1}" }

view Mirrors() {
  plan = game.routine.room.plan
  position = game.routine.position

  <PretendJacks mirror={position.mirror} plan={plan}/>
  <OnFloor plan={plan}>
    <Glass mirror={position.mirror} plan={plan}/>
    if game.offer is some(offer) {
      (from, to) = (position.nora.square, position.aron.square)
      <g key={game.routine.moves.size} class.same-slant={game.is_offer_same_slant}>
        <path class="sight" d="M{from.x * unit} {from.y * unit}L{to.x * unit} {to.y * unit}"/>
        <Outline mirror={offer} plan={plan}/>
      </g>
      <JackOutlines mirror={offer} plan={plan}/>
    }
  </OnFloor>
}

// Where a somersault would land each twin, and which way up.
view Ghosts(direction: Direction) {
  attempt = Attempt(game.routine.room.plan, game.routine.position, direction)

  for who in Who.all if attempt.is_completed(who) {
    twin = who.twin(attempt.after)
    <g class="preview" id="ghost-{who.name}" transform={onto(twin.square)}>
      <Acrobat who={who} pose={twin.pose}/>
    </g>
  }
}

// Four arrows round a twin. Each has the color of the button that sends that twin its way.
view Signposts(who: Who) {
  position = game.routine.position

  <g class="inked signposts" id="round-{who.name}" transform={onto(who.twin(position).square)}>
    for direction in Direction.all {
      attempt = Attempt.new(game.routine.room.plan, position, direction)
      way = attempt.way(who)
      ahead = who.twin(position).square.step(way)

      // Arrows between neighboring twins each keep to their own right, so that they pass.
      aside = if ahead == position.nora.square or ahead == position.aron.square { 28 } else { 0 }
      <g transform="rotate({90 * Int(way)}) translate({aside} -54)">
        <path
          class="signpost way-{direction.name}"
          class.blocked={not attempt.is_completed(who)}
          d="M0 -8l10 12h-20Z"
        />
      </g>
    }
  </g>
}

// A twin is drawn where the rules have put her at once, and the styles act out how she got there.
// So no move ever has to wait for an animation.
view Performer(who: Who) {
  live twin = who.twin(game.routine.position)

  <g id={who.name} class.cheering={game.routine.is_finished()} transform={onto(@twin.square)}>
    if events.latest is :tried(attempt) {
      <g
        key={events.beat}
        class={if attempt.is_completed(who) { "tumbling" } else { "bumping" }}
        style.--dx="{attempt.way(who).dx * unit}px"
        style.--dy="{attempt.way(who).dy * unit}px"
        style.--spin="{spin(attempt, who)}deg"
      >
        <Figure who={who}/>
      </g>
    } else {
      <Figure who={who}/>
    }
  </g>
}

view Figure(who: Who) {
  <ellipse class="shadow" cy="41" rx="29" ry="7"/>
  <g class="hop">
    <g class="spin">
      <Acrobat
        who={who}
        pose={who.twin(game.routine.position).pose}
        is_cheering={game.routine.is_finished()}
      />
    </g>
  </g>
}

// The degrees that a twin turns from one pose to the next: at least half a turn, the way she's
// going.
fn spin(attempt: Attempt, who: Who) -> Int {
  way = attempt.way(who)
  sign = if way.dx != 0 { way.dx } else { way.dy * who.facing }
  turn = who.angle(who.twin(attempt.after).pose) - who.angle(who.twin(attempt.before).pose)
  sign * (180 + (sign * turn - 180).floor_mod(360))
}
