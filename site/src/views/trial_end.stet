// The panel at the end of a trial, which gives the player's limit.
import ../rules/game { Game }
import ../rules/slips
import ../state/bests
import ../wording
import ./ending { EndHeading, RecalledYard, StartAgain }
import ./gallery { Gallery }
import ./path { TrialPath }

pub view TrialEnd(finished: Game) {
  <EndHeading finished={finished}>
    if finished.limit() is some(step) {
      <h2>"Your limit is step {step}" <span>{wording.evidence_at(step)}</span></h2>
    } else {
      <h2>"No limit yet"</h2>
    }
  </EndHeading>
  <p class="hint">
    "A limit is the hardest step where you read at least two yards with whirls, and no fewer than you misread."
  </p>
  <TrialPath finished={finished}/>
  <StartAgain finished={finished}/>
  <Fooled finished={finished}/>
  <PastTrials/>
  <h3>"Look back at a yard"</h3>
  <Gallery finished={finished}/>
  <RecalledYard finished={finished}/>
}

view Fooled(finished: Game) {
  live counted = slips.count_in(finished)

  <h3>"What fooled you"</h3>
  <dl class="slips">
    <div><dt>"Whirls missed"</dt><dd>{@counted.whirls_missed}</dd></div>
    <div><dt>"Wrong spins"</dt><dd>{@counted.wrong_spins}</dd></div>
    <div><dt>"Strays at bends"</dt><dd>{@counted.strays_at_bends}</dd></div>
    <div><dt>"Strays at partings"</dt><dd>{@counted.strays_at_partings}</dd></div>
    <div><dt>"Strays elsewhere"</dt><dd>{@counted.strays_elsewhere}</dd></div>
  </dl>
}

view PastTrials() {
  if bests.trials.recent.is_empty() { return }

  <h3 id="past-title">"Your latest trials, newest first"</h3>
  <ol class="past" aria-labelledby="past-title">
    for index, outcome in bests.trials.recent.reversed() key index {
      <li>
        if outcome.limit is some(step) { "Step {step}" } else { "No limit yet" }
      </li>
    }
  </ol>
  if bests.trials.best is some(best) { <p class="best">{wording.best_limit(best)}</p> }
}
