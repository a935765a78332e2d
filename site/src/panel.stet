// What's beside the playroom: how things stand, and the buttons.
import icons { Icon }
import ./acrobat { Portrait, Who }
import ./address
import ./attempt { resting_on }
import ./finish { Applause }
import ./game
import ./geometry { Direction }
import ./glass
import ./hints
import ./par_show
import ./pause { PausingButton }
import ./position { Move, Pose }

pub view Heading() {
  <header class="heading">
    <hgroup>
      <p>{game.current.series()}</p>
      <h2>{game.current.title()}</h2>
    </hgroup>
    <dl class="score">
      <div><dt>"Moves"</dt><dd id="moves">{game.routine.moves.size}</dd></div>
      <div><dt>"Par"</dt><dd id="par">{game.current.par}</dd></div>
    </dl>
    <p class="tip">{game.current.tip()}</p>
  </header>
}

pub view Panel() {
  <div class="panel">
    if par_show.is_on {
      <Twins/>
      <button autofocus on.click={par_show.stop()}>
        <Icon name={icons.square}/>"Stop watching"
      </button>
    } else if game.routine.is_finished() {
      <Applause/>
    } else {
      <Twins/>
      <div class="controls"><Pad/><DeclareButton/></div>
    }
    if not par_show.is_on { <Tools/> }
  </div>
}

view Tools() {
  <div class="tools">
    <PausingButton disabled={not game.can_undo} on.press={game.take_back()}>
      <Icon name={icons.undo_2}/>"Undo"
    </PausingButton>
    <PausingButton disabled={not game.can_redo} on.press={game.redo()}>
      <Icon name={icons.redo_2}/>"Redo"
    </PausingButton>
    <PausingButton disabled={game.routine.moves.is_empty()} on.press={game.start_over()}>
      <Icon name={icons.rotate_ccw}/>"Restart"
    </PausingButton>
    <PausingButton disabled={game.routine.is_finished()} on.press={hints.ask()}>
      <Icon name={icons.lightbulb}/>"Hint"
    </PausingButton>
    if game.current.level() is none {
      <PausingButton on.press={address.copy_link()}><Icon name={icons.link}/>"Share"</PausingButton>
    }
  </div>
}

view Twins() {
  <div class="twins">
    for who in Who.all {
      twin = who.twin(game.routine.position)
      <div class="twin {who.name}">
        <p>
          <strong>"{who.title}, on {resting_on(who, twin.pose)}"</strong>
          <small>
            if twin.pose == :feet { "Upright" } else { "Upright in {twin.pose.to_upright} more" }
          </small>
          <span class="sr-only">"Column {twin.square.x + 1}, row {twin.square.y + 1}"</span>
        </p>
        for pose in Pose.all {
          <span class="pose" class.current={pose == twin.pose}>
            <Portrait who={who} pose={pose}/>
          </span>
        }
      </div>
    }
  </div>
}

// Each button shows Nora's direction, and in its corner the one that Aron would take.
view Pad() {
  <div class="pad" role="group" aria-label="Somersault">
    for direction in Direction.all {
      copied = game.routine.position.copied(direction)
      <button
        class="plain way-{direction.name}"
        class.suggested={hints.suggestion is some(:tumble(way)) and way == direction}
        aria-label="Nora {direction.name}, Aron {copied.name}"
        on.click={game.make(:tumble(direction))}
      >
        <Arrow who={:nora} direction={direction}/>
        <Arrow who={:aron} direction={copied}/>
      </button>
    }
  </div>
}

view Arrow(who: Who, direction: Direction) {
  <span class="{who.name} toward-{direction.name}"><Icon name={icons.arrow_up}/></span>
}

// It's never disabled, so that it keeps the focus, and a press can say why there's no offer.
view DeclareButton() {
  slant = (game.offer else game.routine.position.mirror).slant

  <button
    class="plain declare"
    class.suggested={hints.suggestion is some(:declare)}
    class.offered={game.offer is not none}
    class.same-slant={game.is_offer_same_slant}
    aria-disabled={game.offer is none}
    on.click={game.make(:declare)}
  >
    <svg viewBox="-20 -20 40 40" aria-hidden="true">
      <g transform="rotate({glass.angle(slant)})">
        <rect x="-19" y="-2.5" width="38" height="5" rx="2"/>
        <path class="wedge nora" d="M-14 -5.5h28v-12Z"/>
        <path class="wedge aron" d="M-14 5.5h28v12Z"/>
      </g>
    </svg>
    if game.is_offer_same_slant {
      <strong>"Slide the mirror"</strong>
      <small>"It copies the same way"</small>
    } else if game.offer is not none {
      <strong>"Declare mirror!"</strong>
      <small>"It {glass.effect(slant)}"</small>
    } else {
      <strong>"No new mirror"</strong>
      <small>"This one {glass.effect(slant)}"</small>
    }
  </button>
}
