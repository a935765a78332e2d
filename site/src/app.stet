import site
import widgets/toasts
import ./commentary { Commentary }
import ./game
import ./keys
import ./masthead { Masthead }
import ./panel { Heading, Panel }
import ./stage { Stage }

const config = site.Config { base: "./" }

view Page() {
  <div class="page" on.keydown={keys.press(event)}>
    <title>"{game.current.title()} · The Pretend Mirror"</title>
    <Masthead/>
    <main class="table">
      <Heading/>
      <div class="scene"><Stage/><Commentary/></div>
      <Panel/>
    </main>
    <toasts.ToastList/>
  </div>
}
