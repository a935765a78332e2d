import ./levels
import ./scenery { Playroom }

view Page() {
  <main>
    <h1>"The Pretend Mirror"</h1>
    <Playroom
      plan={levels.all[levels.all.size - 1].room.plan}
      role="img"
      aria-label="The playroom"
    ></Playroom>
  </main>
}
