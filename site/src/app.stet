import site
import ./keys
import ./panel { Commentary, DeclareButton, Heading, Pad, Twins }
import ./stage { Stage }

const config = site.Config { base: "./" }

view Page() {
  <div class="page" on.keydown={keys.press(event)}>
    <header class="masthead"><h1>"The Pretend Mirror"</h1></header>
    <main class="table">
      <Heading/>
      <div class="scene"><Stage/><Commentary/></div>
      <div class="panel"><Twins/><div class="controls"><Pad/><DeclareButton/></div></div>
    </main>
  </div>
}
