// The panel at the end, which says how little evidence the player needed.
import icons { Icon }
import ../rules/game { Game }
import ../state/bests
import ../state/link
import ../state/play
import ../state/second_press
import ../state/viewed
import ../wording
import ./gallery { Gallery }
import ./revealed { Results, TracksSwitch }

pub view Summary(finished: Game) {
  var notice = ""

  action copy_challenge() {
    restart if running

    address = link.to_course(finished.number)
    is_copied = await Clipboard.write("{wording.boast(finished)}\n{address}")
    @notice = if is_copied {
      "Copied. The link deals the same eight yards."
    } else {
      "This browser wouldn't copy it. The link is {address}"
    }

    Window.scroll_into_view("copied")
    if not is_copied { return }
    await sleep(5s)
    @notice = ""
  }

  <hgroup tabindex="-1" autofocus>
    <p>
      "{wording.number(finished.points())} of {wording.number(finished.possible_points())} points"
    </p>
    <h2>{wording.finding(finished.fewest_scraps())}</h2>
  </hgroup>
  <p class="hint">
    "A yard counts if it had whirls, and you pinned each with its spin, and nothing else."
    if bests.scraps is some(best) { " Your best ever is {best}." }
  </p>
  <Gallery finished={finished}/>
  <div class="row">
    // The second half of a double click on the button that led here mustn't throw the results away.
    <button
      class="primary"
      on.click={if not second_press.is_repeated_click(event) { play.start_afresh() }}
    >
      "Play a new wind"
    </button>
    <button on.click={if not second_press.is_repeated_click(event) { play.start_trial() }}>
      "Find your limit"
    </button>
    <button on.click={copy_challenge()}>
      <Icon name={icons.link}/>"Copy a challenge"
    </button>
  </div>
  <p id="copied" class="notice" role="status">{@notice}</p>
  if viewed.card is some(marked) {
    <Results marked={marked} shown={viewed.yard.weather}/>
    <TracksSwitch/>
  }
}
