import widgets/toasts
import ./state/play
import ./views/guessing { Guessing }
import ./views/stage { Stage }
import ./views/welcome { Welcome }

view Page() {
  <main>
    <header><h1>"Find the Eye of It"</h1></header>
    <Stage/>
    <section class="panel">
      if play.game is some(game) {
        <Guessing playing={game}/>
      } else {
        <Welcome/>
      }
    </section>
    <toasts.ToastList/>
  </main>
}
