import site
import ./commentary { Commentary }
import ./keys
import ./panel { Heading, Panel }
import ./stage { Stage }

const config = site.Config { base: "./" }

view Page() {
  <div class="page" on.keydown={keys.press(event)}>
    <header class="masthead"><h1>"The Pretend Mirror"</h1></header>
    <main class="table">
      <Heading/>
      <div class="scene"><Stage/><Commentary/></div>
      <Panel/>
    </main>
  </div>
}
