import widgets/toasts
import ./state/play
import ./views/guessing { Guessing }
import ./views/ladder { Ladder }
import ./views/revealed { Revealed }
import ./views/stage { Stage }
import ./views/summary { Summary }
import ./views/welcome { Welcome }

view Page() {
  <main>
    <header>
      <h1>"Find the Eye of It"</h1>
      if play.game is some(game) and game.stage != :finished { <Ladder playing={game}/> }
    </header>
    <Stage/>
    <section class="panel">
      if play.game is some(game) {
        if game.stage == :finished {
          <Summary finished={game}/>
        } else if play.card is some(marked) {
          <Revealed playing={game} marked={marked}/>
        } else {
          <Guessing playing={game}/>
        }
      } else {
        <Welcome/>
      }
    </section>
    <toasts.ToastList/>
  </main>
}
