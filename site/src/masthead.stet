// The top of the page, and the dialogs that it opens.
import icons { Icon }
import ./address
import ./help { Help }
import ./rooms_menu { RoomsMenu }
import ./second_press
import ./sounds

type Dialog = rooms | help

var shown: Dialog? = none

pub fn show_rooms() { @shown = :rooms }

fn close() {
  second_press.start_waiting()
  @shown = none
}

pub view Masthead() {
  <header class="masthead">
    <h1>"The Pretend Mirror"<span aria-hidden="true">"The Pretend Mirror"</span></h1>
    <nav>
      <button class="ghost" aria-label="Rooms" on.click={show_rooms()}>
        <Icon name={icons.layout_grid}/><span>"Rooms"</span>
      </button>
      <button class="ghost" aria-label="Build a room" on.click={address.go_to_builder()}>
        <Icon name={icons.hammer}/><span>"Build a room"</span>
      </button>
      <button class="ghost" aria-label="How to play" on.click={@shown = :help}>
        <Icon name={icons.circle_question_mark}/><span>"How to play"</span>
      </button>
      <button
        class="ghost icon"
        aria-label="Sound"
        aria-pressed={sounds.is_on}
        on.click={sounds.toggle()}
      >
        if sounds.is_on { <Icon name={icons.volume_2}/> } else { <Icon name={icons.volume_x}/> }
      </button>
    </nav>
  </header>
  match @shown {
    some(:rooms) => <RoomsMenu on.close={close()}/>
    some(:help) => <Help on.close={close()}/>
    none => {}
  }
}
