// The dialog that explains the game.
import icons { Icon }
import widgets/dialog
import widgets/shortcuts
import ./acrobat { Portrait }
import ./glass
import ./keys
import ./position { Pose }
import ./room { Room }
import ./start_picture { StartPicture }

// The twins in a row, in a column and on each diagonal.
const line_ups: List<Room> = ["n.a-N.A-...", "nN.-...-aA.", "Nn.-..a-..A", ".aA-n..-N.."].map(
  code => room.from_code(code) else panic("{code} isn't a room")
)

const with_jack = room.from_code("N...A-j....-n...a") else panic("this isn't a room")

pub view Help(on.close) {
  <dialog.Dialog class="booklet help" aria-label="How to play" on.close={on.close()}>
    <header>
      <h2>"How to play"</h2>
      <button class="ghost icon" aria-label="Close" on.click={on.close()}>
        <Icon name={icons.x}/>
      </button>
    </header>
    <p>
      "You lead Nora, and Aron pretends to be her reflection. Get them both upright on their own mats "
      "at the same time. Furniture or a wall can stop either twin alone, but the mirror is only "
      "pretend, so they can tumble straight through it."
    </p>
    <h3>"Feet, hands, back, feet"</h3>
    <p>"Each completed somersault lands a twin the next way up. A bump changes nothing."</p>
    <div class="cycle">
      for pose in Pose.all {
        <Portrait who={:nora} pose={pose}/>
        <Icon name={icons.arrow_right}/>
      }
      <Portrait who={:nora} pose={:feet}/>
    </div>
    <h3>"Line up, and move the mirror"</h3>
    <p>
      "When the twins share a row, a column or a diagonal, they may declare a mirror halfway between them."
    </p>
    <div class="line-ups">
      for i, line_up in line_ups key i {
        <figure>
          <StartPicture plan={line_up.plan} mirror={line_up.first_mirror} aria-hidden="true"/>
          <figcaption>"This {glass.effect(line_up.first_mirror.slant)}."</figcaption>
        </figure>
      }
    </div>
    <h3>"The jack-in-the-box"</h3>
    <p>
      "The twins pretend that each jack-in-the-box has a reflection too. That see-through pretend jack "
      "stops either twin just as furniture does, even on a mat. There's none if its square would be "
      "beyond a wall, or has furniture."
    </p>
    <div class="with-jack">
      <StartPicture plan={with_jack.plan} mirror={with_jack.first_mirror} aria-hidden="true"/>
    </div>
    <p>
      "Every new mirror moves the pretend jacks, even one that only slides. While a mirror is offered, "
      "a dashed outline marks each square that would have one."
    </p>
    <h3>"Par"</h3>
    <p>
      "Par is the fewest moves known for a room, and matching it earns three stars. Declaring a mirror "
      "counts as a move. Hints and Undo are free, and so is a move in which both twins are stopped."
    </p>
    <h3>"Keys"</h3>
    <shortcuts.Sheet commands={keys.commands}/>
  </dialog.Dialog>
}
