// The panel at the end, which says how little evidence the player needed.
import icons { Icon }
import ../rules/game { Game }
import ../state/bests
import ../state/link
import ../wording
import ./ending { EndHeading, RecalledYard, StartAgain }
import ./gallery { Gallery }

pub view Summary(finished: Game) {
  var notice = ""

  action copy_challenge() {
    restart if running

    address = link.to_course(finished.number)
    is_copied = await Clipboard.write("{wording.boast(finished)}\n{address}")
    @notice = if is_copied {
      "Copied. The link deals the same eight yards."
    } else {
      "This browser wouldn't copy it. The link is {address}"
    }

    Window.scroll_into_view("copied")
    if not is_copied { return }
    await sleep(5s)
    @notice = ""
  }

  <EndHeading finished={finished}>
    <h2>{wording.finding(finished.fewest_scraps())}</h2>
  </EndHeading>
  <p class="hint">
    "A yard counts if it had whirls, and you pinned each with its spin, and nothing else."
    if bests.scraps is some(best) { " Your best ever is {best}." }
  </p>
  <Gallery finished={finished}/>
  <StartAgain finished={finished}>
    <button on.click={copy_challenge()}><Icon name={icons.link}/>"Copy a challenge"</button>
  </StartAgain>
  <p id="copied" class="notice" role="status">{@notice}</p>
  <RecalledYard finished={finished}/>
}
