import site
import widgets/toasts
import ./address
import ./builder { Builder }
import ./commentary { Commentary }
import ./game
import ./keys
import ./masthead { Masthead }
import ./panel { Heading, Panel }
import ./stage { Stage }

const config = site.Config { base: "./" }

view Page() {
  <div class="page" on.keydown={if not address.is_building { keys.press(event) }}>
    <Masthead/>
    if address.is_building { <Builder/> } else { <Game/> }
    <toasts.ToastList/>
  </div>
}

view Game() {
  <title>"{game.current.title()} · The Pretend Mirror"</title>
  <main class="table">
    <Heading/>
    <div class="scene"><Stage/><Commentary/></div>
    <Panel/>
  </main>
}
