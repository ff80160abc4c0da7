// The panel at the end of a trial, which gives the player's limit.
import ../rules/game { Game }
import ../rules/slips
import ../state/bests
import ../state/play
import ../state/second_press
import ../state/viewed
import ../wording
import ./gallery { Gallery }
import ./path { TrialPath }
import ./revealed { Results, TracksSwitch }

pub view TrialEnd(finished: Game) {
  <hgroup tabindex="-1" autofocus>
    <p>
      "{wording.number(finished.points())} of {wording.number(finished.possible_points())} points"
    </p>
    if finished.limit() is some(step) {
      <h2>"Your limit is step {step}" <span>{wording.evidence_at(step)}</span></h2>
    } else {
      <h2>"No limit yet"</h2>
    }
  </hgroup>
  <p class="hint">
    "A limit is the hardest step where you read at least two yards with whirls, and no fewer than you misread."
  </p>
  <TrialPath finished={finished}/>
  <div class="row">
    // The second half of a double click on the button that led here mustn't throw the results away.
    <button
      class="primary"
      on.click={if not second_press.is_repeated_click(event) { play.start_trial() }}
    >
      "Find your limit"
    </button>
    <button on.click={if not second_press.is_repeated_click(event) { play.start_afresh() }}>
      "Play the eight yards"
    </button>
  </div>
  <Fooled finished={finished}/>
  <PastTrials/>
  <h3>"Look back at a yard"</h3>
  <Gallery finished={finished}/>
  if viewed.card is some(marked) and finished.step_in(viewed.round) is some(step) {
    <p class="hint">"Yard {viewed.round + 1} was at {wording.step_name(step)}."</p>
    <Results marked={marked} shown={viewed.yard.weather}/>
    <TracksSwitch/>
  }
}

view Fooled(finished: Game) {
  live counted = slips.count_in(finished)

  <h3>"What fooled you"</h3>
  <dl class="slips">
    <div><dt>"Whirls missed"</dt><dd>{@counted.whirls_missed}</dd></div>
    <div><dt>"Wrong spins"</dt><dd>{@counted.wrong_spins}</dd></div>
    <div><dt>"Strays at bends"</dt><dd>{@counted.strays_at_bends}</dd></div>
    <div><dt>"Strays at partings"</dt><dd>{@counted.strays_at_partings}</dd></div>
    <div><dt>"Strays elsewhere"</dt><dd>{@counted.strays_elsewhere}</dd></div>
  </dl>
}

view PastTrials() {
  if bests.trials.recent.is_empty() { return }

  <h3 id="past-title">"Your latest trials, newest first"</h3>
  <ol class="past" aria-labelledby="past-title">
    for index, outcome in bests.trials.recent.reversed() key index {
      <li>
        if outcome.limit is some(step) { "Step {step}" } else { "No limit yet" }
      </li>
    }
  </ol>
  if bests.trials.best is some(best) { <p class="best">{wording.best_limit(best)}</p> }
}
