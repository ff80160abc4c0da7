// The panel on the first screen.
import ../rules/game { Game }
import ../state/bests
import ../state/link
import ../state/play
import ../wording
import ./field_guide { FieldGuide }

pub view Welcome() {
  <p class="lead">
    "Whirlwinds are loose in the yard, and they've stolen a hat. You can't see the wind, only scraps that show for a moment. Pin the eye of each whirlwind, and say which way it spins."
  </p>
  <FieldGuide/>
  <p class="hint">
    "There are eight yards, each with fewer scraps. How few do you need?"
    if bests.scraps is some(best) { " Your best is {best}." }
    if link.invitation is not none { " This link deals the same yards that its sender played." }
  </p>
  if play.set_aside is some(unfinished) {
    <WayBack unfinished={unfinished}/>
  } else {
    <p class="hint">
      "Or find your limit, in a trial that gets harder as you read yards and easier as you slip."
      if bests.trials.best is some(best) { " {wording.best_limit(best)}" }
    </p>
    <div class="choices">
      <button class="primary large" autofocus on.click={play.start()}>"Start watching"</button>
      <button class="large" on.click={play.start_trial()}>"Find your limit"</button>
    </div>
  }
}

view WayBack(unfinished: Game) {
  if unfinished.can_be_abandoned() {
    what = if unfinished.is_trial() { "a trial" } else { "another game" }
    <p>"You have {what} under way in this tab, at yard {unfinished.round + 1}."</p>
    <button on.click={play.start()}>"Abandon it and play this link"</button>
  } else {
    <p>"You have finished a trial in this tab, but haven't seen your limit."</p>
    <button on.click={play.start()}>"Skip that and play this link"</button>
  }
  <button class="primary large way-back" autofocus on.click={play.return_to_game()}>
    "Back to your {wording.noun(unfinished)}"
  </button>
}
