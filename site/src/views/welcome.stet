// The panel on the first screen.
import ../state/play
import ./field_guide { FieldGuide }

pub view Welcome() {
  <p class="lead">
    "Whirlwinds are loose in the yard, and they've stolen a hat. You can't see the wind, only scraps that show for a moment. Pin the eye of each whirlwind, and say which way it spins."
  </p>
  <FieldGuide/>
  <p class="hint">
    "There are eight yards, each with fewer scraps. How few do you need?"
    if play.best is some(best) { " Your best is {best}." }
    if play.invitation is not none { " This link deals the same yards that its sender played." }
  </p>
  if play.set_aside is some(unfinished) {
    <p>"You have another game under way in this tab, at yard {unfinished.round + 1}."</p>
    <button on.click={play.start()}>"Abandon it and play this link"</button>
    <button class="primary large" autofocus on.click={play.leave_invitation()}>
      "Back to your game"
    </button>
  } else {
    <button class="primary large" autofocus on.click={play.start()}>"Start watching"</button>
  }
}
