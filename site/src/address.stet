// The page's address says which room is open, so that Back, a reload and a shared link all work.
// Only its query is used, which suits any static host.
import browser
import router
import widgets/toasts
import ./levels { Level }
import ./progress
import ./puzzle { Puzzle }
import ./room { Room }
import ./second_press
import ./surprise

pub live is_building = router.query("build") is not none

// This is none if the address names no puzzle.
pub fn named_puzzle() -> Puzzle? {
  if router.query("plan") is some(code) {
    return puzzle.of_code(code, router.query("from") == "surprise")
  }

  puzzle.of_level(try levels.find(try router.query("room")))
}

pub fn fall_back() {
  if router.query("plan") is not none {
    toasts.show("That link doesn't hold a room that can be finished.", kind: :warning)
  }

  router.replace("?room={progress.first_unfinished().id}")
}

fn go_to_room(to: Href) {
  second_press.start_waiting()
  router.push(to)
}

pub fn go_to_level(level: Level) { go_to_room("?room={level.id}") }

pub fn go_to_builder() {
  if not @is_building { router.push("?build=room") }
}

// The plan never comes last, since chat apps drop the dots from the end of a link.
pub fn go_to_homemade(made: Room) { go_to_room("?plan={made.plan.code()}&from=home") }

pub fn go_to_surprise() {
  made = surprise.any_room(progress.knows_jacks())
  go_to_room("?plan={made.plan.code()}&from=surprise")
}

pub action copy_link() {
  skip if running

  if await Clipboard.write(window.location.href) {
    toasts.show("The link is copied.", kind: :success)
  } else {
    toasts.show("This browser wouldn't copy it. The link is in the address bar.", kind: :warning)
  }
}
