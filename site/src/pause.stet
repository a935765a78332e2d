// A finish's buttons and the tools appear where the move buttons were. They wait a moment before
// they take presses, so that one press too many can't take the finish away.

pub live is_on = start.running

pub action start() {
  restart if running

  await sleep(500ms)
}

pub fn end() { start.stop() }

// A button that drops any press that begins or ends in the pause. It's never disabled for that, so
// that it can have the focus, and doesn't flicker.
pub view PausingButton(on.press, children: view(), ...button) {
  var was_pointed_early = false

  // Enter clicks at once, but a pointer or Space only clicks when it's let go.
  <button
    ...
    on.pointerdown={@was_pointed_early = @is_on}
    on.keydown={if event.key == " " and (@is_on or event.repeat) { event.prevent_default() }}
    on.click={
      is_by_pointer = event.click_count > 0
      if not (@is_on or (is_by_pointer and @was_pointed_early)) { on.press() }
    }
  >
    children()
  </button>
}
