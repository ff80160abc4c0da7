import ./rules/course
import ./state/play
import ./views/stage { Stage }

view Page() {
  <main>
    <header><h1>"Find the Eye of It"</h1></header>
    <Stage/>
    <section class="panel">
      if play.game is some(game) {
        <h2>"{course.scraps_in(game.round)} scraps"</h2>
        <button
          disabled={play.look is not none or game.looks_left == 0}
          on.click={play.take_look()}
        >
          "Look again"
        </button>
      } else {
        <button class="primary" on.click={play.start()}>"Start watching"</button>
      }
    </section>
  </main>
}
