// The dialog in which a room is chosen.
import icons { Icon }
import widgets/dialog
import ./address
import ./arrival
import ./finish { Stars }
import ./game
import ./levels { Act, Level }
import ./progress
import ./scores
import ./start_picture { StartPicture }

pub view RoomsMenu(on.close) {
  earned = levels.all.sum(level => progress.stars(level))

  <dialog.Dialog class="booklet" aria-label="Rooms" on.close={on.close()}>
    <header>
      <hgroup>
        <h2>"Rooms"</h2>
        <p id="star-total">"{earned} of {levels.all.size * scores.most_stars} stars"</p>
      </hgroup>
      <button
        on.click={
          address.go_to_surprise()
          on.close()
        }
      >
        <Icon name={icons.dices}/>"Surprise me"
      </button>
      <button class="ghost icon" aria-label="Close" on.click={on.close()}>
        <Icon name={icons.x}/>
      </button>
    </header>
    for act in Act.all {
      <h3>{act.title}</h3>
      <div class="doors">
        for level in levels.all if level.act == act {
          <Door
            level={level}
            on.open={
              arrival.choose(level)
              on.close()
            }
          />
        }
      </div>
    }
  </dialog.Dialog>
}

view Door(level: Level, on.open) {
  is_current = not address.is_building and game.current.level()?.id == level.id

  <button
    class="plain door"
    id="door-{level.id}"
    aria-current={if is_current { "true" }}
    autofocus={is_current}
    on.click={on.open()}
  >
    <span class="thumbnail">
      <StartPicture plan={level.room.plan} mirror={none} aria-hidden="true"/>
    </span>
    <strong>"{level.number()}. {level.title}"</strong>
    <small>
      "Par {level.par}"
      if progress.best(level) is some(best) { " · best {best}" }
    </small>
    <Stars count={progress.stars(level)}/>
  </button>
}
