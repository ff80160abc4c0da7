// The panel at the end, which says how little evidence the player needed.
import browser
import icons { Icon }
import widgets/toasts
import ../paint/brush { Brush }
import ../paint/ribbons
import ../rules/card { Card }
import ../rules/course { Number, Round }
import ../rules/game { Game }
import ../rules/ribbon
import ../state/play
import ../wording
import ./revealed { Results }

pub view Summary(finished: Game) {
  <hgroup tabindex="-1" autofocus>
    <p>
      "{wording.number(finished.points())} of {wording.number(finished.possible_points())} points"
    </p>
    <h2>{wording.finding(finished.fewest_scraps())}</h2>
  </hgroup>
  <p class="hint">
    "A yard counts if it had whirls, and you pinned each with its spin, and nothing else."
    if play.best is some(best) { " Your best ever is {best}." }
  </p>
  <div class="gallery" role="group" aria-label="Look back at a yard">
    for round, marked in finished.cards key round {
      <Thumbnail number={finished.number} round={round} marked={marked}/>
    }
  </div>
  <div class="row">
    // The second half of a double click on the button that led here mustn't throw the results away.
    <button class="primary" on.click={if event.click_count < 2 { play.start_afresh() }}>
      "Play a new wind"
    </button>
    <button on.click={if event.click_count < 2 { play.start_trial() }}>
      "Find your limit"
    </button>
    <button on.click={await copy_challenge(finished)}>
      <Icon name={icons.link}/>"Copy a challenge"
    </button>
  </div>
  if play.card is some(marked) { <Results marked={marked} shown={play.yard.weather}/> }
}

view Thumbnail(number: Number, round: Round, marked: Card) {
  scraps = course.scraps_in(round)

  <button
    class="plain"
    class.read={marked.is_read()}
    aria-label="{scraps} scraps, {if marked.is_read() { "read" } else { "misread" }}"
    aria-pressed={round == play.round}
    on.click={play.look_back(round)}
  >
    <canvas aria-hidden="true" on.mount={await paint_thumbnail(element, number, round)}></canvas>
    <span>
      <Icon name={if marked.is_read() { icons.check } else { icons.x }}/>{scraps}
    </span>
  </button>
}

fn paint_thumbnail(canvas: HTMLCanvasElement, number: Number, round: Round) {
  // Each waits its turn, so that dealing all eight yards again doesn't stall the page.
  await sleep(60ms * round)
  brush = Brush.sized(canvas, 240, 5.0) else return
  ribbons.paint(brush, ribbon.weave(course.deal(number, round).weather), 1.0, 0.0)
}

fn copy_challenge(finished: Game) {
  link = "{window.location.origin}{window.location.pathname}?wind={finished.number}"
  if await Clipboard.write("{wording.boast(finished)}\n{link}") {
    toasts.show("Copied. The link deals the same eight yards.", kind: :success)
  } else {
    toasts.show("This browser wouldn't copy it. The link is {link}", kind: :error, duration: 0s)
  }
}
