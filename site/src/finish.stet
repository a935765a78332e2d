// What's shown once both twins are upright on their mats.
import icons { Icon }
import ./address
import ./furniture { Star }
import ./game
import ./masthead
import ./par_show
import ./pause { PausingButton }
import ./progress
import ./scenery { onto }
import ./scores
import ./geometry { Square }

pub view Applause() {
  moves = game.routine.moves.size
  par = game.current.par
  stars = scores.stars(moves, par)

  <section class="applause" aria-label="Finished">
    <Stars count={stars}/>
    <h3>{cheer(stars)}</h3>
    <p>
      if moves <= par {
        "{moves} moves, right on par."
      } else {
        "{moves} moves, {moves - par} over par."
      }
      if game.current.level() is some(level)
          and progress.best(level) is some(best)
          and best < moves {
        " Your best is {best}."
      }
    </p>
    <div class="row">
      <PausingButton on.press={par_show.start(game.current.room)}>
        <Icon name={icons.play}/>"Watch par"
      </PausingButton>
      <Onward/>
    </div>
  </section>
}

view Onward() {
  match game.current.origin {
    :listed(level) if level.next() is some(next) => {
      <OnwardButton on.press={address.go_to_level(next)}>
        "Next room"
        <Icon name={icons.arrow_right}/>
      </OnwardButton>
    }
    :surprise => <OnwardButton on.press={address.go_to_surprise()}>"Another surprise"</OnwardButton>
    else => <OnwardButton on.press={masthead.show_rooms()}>"Choose a room"</OnwardButton>
  }
}

view OnwardButton(on.press, children: view()) {
  // A click that's dropped still moves the focus, so it's taken again when the pause ends.
  task take_focus {
    restart on pause.is_on

    Window.focus("onward")
  }

  <PausingButton class="primary" id="onward" on.press={on.press()}>children()</PausingButton>
}

table cheer(stars: Int) -> Str {
  3    => "A perfect routine!"
  2    => "Bravo!"
  else => "Ta-da!"
}

pub view Stars(count: Int) {
  <span class="stars" role="img" aria-label="{count} of {scores.most_stars} stars">
    for star in 0..scores.most_stars {
      <svg viewBox="-24 -25 48 48" class.earned={star < count}><Star/></svg>
    }
  </span>
}

// The scraps fan out by the golden angle, which scatters them evenly with no need for chance.
pub view Confetti(square: Square) {
  <g class="confetti" transform={onto(square)}>
    for scrap in 0..24 {
      <g transform="rotate({scrap * 137})">
        <rect
          class="scrap-{scrap % 4}"
          style.--reach="{80 + scrap * 6}px"
          width="13"
          height="8"
          rx="2"
        />
      </g>
    }
  </g>
}
