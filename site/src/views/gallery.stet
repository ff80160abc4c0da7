// Every yard of a game or trial that's over, each of which can be seen again.
import browser
import icons { Icon }
import ../paint/brush { Brush }
import ../paint/ribbons
import ../rules/card { Card }
import ../rules/course
import ../rules/game { Game }
import ../rules/ribbon
import ../state/viewed
import ../wording

pub view Gallery(finished: Game) {
  <div
    class="gallery"
    class.long={finished.is_trial()}
    role="group"
    aria-label="Look back at a yard"
  >
    for round, marked in finished.cards key round {
      <Thumbnail finished={finished} round={round} marked={marked}/>
    }
  </div>
}

view Thumbnail(finished: Game, round: Size, marked: Card) {
  <button
    class="plain"
    class.read={marked.is_read()}
    aria-label={wording.recollection(finished, round)}
    aria-pressed={round == viewed.round}
    on.click={viewed.look_back(round)}
  >
    <canvas aria-hidden="true" on.mount={await keep_painted(element, finished, round)}></canvas>
    <span>
      <Icon name={if marked.is_read() { icons.check } else { icons.x }}/>
      {if finished.is_trial() { round + 1 } else { course.scraps_in(round) }}
    </span>
  </button>
}

// The browser wipes its canvases when it resets its graphics.
fn keep_painted(canvas: HTMLCanvasElement, finished: Game, round: Size) {
  canvas.on_contextrestored(_ => paint_thumbnail(canvas, finished, round))

  // Each waits its turn, so that dealing all the yards again doesn't stall the page.
  await sleep(60ms * round)
  paint_thumbnail(canvas, finished, round)
}

fn paint_thumbnail(canvas: HTMLCanvasElement, finished: Game, round: Size) {
  brush = Brush.sized(canvas, 240, 5.0) else return
  ribbons.paint(brush, ribbon.weave(finished.yard_in(round).weather), 1.0, 0.0)
}
