// The screen on which someone builds a room of their own.
import icons { Icon }
import ./acrobat { Acrobat }
import ./arrival
import ./draft { Verdict }
import ./furniture { Piece }
import ./geometry { Square }
import ./jacks { has_pretend_jack }
import ./plan { Side, Tile, longest_side, shortest_side }
import ./scenery { onto }
import ./start_picture { StartPicture }

var brush = Tile.sofa

pub view Builder() {
  <title>"Build a room · The Pretend Mirror"</title>
  <main class="table builder">
    <header class="heading">
      <hgroup><p>"Workshop"</p><h2>"Build a room"</h2></hgroup>
      <p class="tip">
        "Pick something up, and put it on a square. Then play the room, and send its link to a friend. "
        "After a change, you keep your place if the rules allow."
      </p>
    </header>
    <div class="scene">
      <Floor/>
      <p class="commentary" role="status">{explain(draft.verdict)}</p>
    </div>
    <div class="panel"><Toybox/><Sizes/><Actions/></div>
  </main>
}

fn explain(verdict: Verdict) -> Text {
  match verdict {
    :flawed(:missing(mark)) => "{mark.label} needs a square."
    :flawed(:repeated(mark)) => "{mark.label} is on more than one square."
    :flawed(:not_lined_up) => "The twins have to start on the same row, column or diagonal."
    :impossible(_) => "There's no way to finish this room yet. Try moving something."
    :playable(_, par, 0) => "Par is {par}, with no new mirror."
    :playable(_, par, mirrors) =>
      "Par is {par}, with {mirrors.with_noun("new mirror", "new mirrors")}."
  }
}

view Floor() {
  <StartPicture
    plan={draft.current}
    mirror={draft.first_mirror}
    role="group"
    aria-label="The floor"
  >
    for square in draft.current.squares() key (square.x, square.y) { <Spot square={square}/> }
  </StartPicture>
}

view Spot(square: Square) {
  // A second press takes furniture away, so a held key's repeats don't count.
  fn put_by_key(event: KeyEvent) {
    if not event.repeat { draft.put(square, @brush) }
  }

  tile = draft.current.tile(square) else return
  is_cast_on =
    draft.first_mirror is some(mirror) and has_pretend_jack(draft.current, mirror, square)
  pretend = if is_cast_on { ", with a pretend jack-in-the-box" } else { "" }

  <rect
    class="spot"
    id="spot-{square.x}-{square.y}"
    role="button"
    tabindex="0"
    aria-label="Column {square.x + 1}, row {square.y + 1}: {tile.label}{pretend}"
    transform={onto(square)}
    x="-48"
    y="-48"
    width="96"
    height="96"
    rx="10"
    on.click={draft.put(square, @brush)}
    on.keydown.enter={put_by_key(event)}
    on.keydown.space.prevent={put_by_key(event)}
  />
}

view Toybox() {
  <div class="toybox" role="group" aria-label="What to put down">
    for tile in Tile.all {
      <button
        class="plain"
        aria-label={tile.label}
        aria-pressed={tile == @brush}
        on.click={@brush = tile}
      >
        <svg viewBox="-54 -54 108 108" aria-hidden="true">
          match tile {
            :floor => <path class="inked eraser" d="M-22 -22l44 44M22 -22l-44 44"/>
            :nora => <Acrobat who={:nora} pose={:feet}/>
            :aron => <Acrobat who={:aron} pose={:feet}/>
            else => <Piece tile={tile}/>
          }
        </svg>
      </button>
    }
    <p>"In hand: "<strong>{@brush.label}</strong></p>
  </div>
}

view Sizes() {
  <div class="sizes">
    <Stepper
      side={draft.current.width}
      label="wide"
      less="Narrower"
      more="Wider"
      on.resize={draft.resize(value, draft.current.height)}
    />
    <Stepper
      side={draft.current.height}
      label="deep"
      less="Shallower"
      more="Deeper"
      on.resize={draft.resize(draft.current.width, value)}
    />
  </div>
}

view Stepper(side: Side, label: Str, less: Str, more: Str, on.resize: Side) {
  <div>
    <button
      class="ghost icon"
      aria-label={less}
      disabled={side == shortest_side}
      on.click={on.resize(side - 1)}
    >
      <Icon name={icons.minus}/>
    </button>
    <span>"{side} {label}"</span>
    <button
      class="ghost icon"
      aria-label={more}
      disabled={side == longest_side}
      on.click={on.resize(side + 1)}
    >
      <Icon name={icons.plus}/>
    </button>
  </div>
}

view Actions() {
  <div class="tools">
    <button disabled={not draft.changes.can_undo()} on.click={draft.take_back()}>
      <Icon name={icons.undo_2}/>"Undo"
    </button>
    <button disabled={not draft.changes.can_redo()} on.click={draft.redo()}>
      <Icon name={icons.redo_2}/>"Redo"
    </button>
    <button on.click={draft.jumble()}>
      <Icon name={icons.dices}/>"Jumble"
    </button>
  </div>
  <button
    class="primary"
    disabled={draft.verdict is not :playable(_, _, _)}
    on.click={if draft.verdict is :playable(room, _, _) { arrival.try_out(room) }}
  >
    <Icon name={icons.play}/>"Play this room"
  </button>
}
