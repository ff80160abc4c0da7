// The parts that a game's end screen and a trial's share.
import ../rules/game { Game }
import ../state/play
import ../state/second_press
import ../state/viewed
import ../wording
import ./results { Results, TracksSwitch }

// The points, over the heading that's passed in.
pub view EndHeading(finished: Game, children: view()) {
  <hgroup tabindex="-1" autofocus>
    <p>
      "{wording.number(finished.points())} of {wording.number(finished.possible_points())} points"
    </p>
    children()
  </hgroup>
}

// A row of buttons: more of the same, the other way of playing, and any that are passed in.
pub view StartAgain(finished: Game, children: view()) {
  <div class="row">
    if finished.is_trial() {
      <Start class="primary" label="Find your limit" on.start={play.start_trial()}/>
      <Start label="Play the eight yards" on.start={play.start_afresh()}/>
    } else {
      <Start class="primary" label="Play a new wind" on.start={play.start_afresh()}/>
      <Start label="Find your limit" on.start={play.start_trial()}/>
    }
    children()
  </div>
}

// The second half of a double click on the button that led here mustn't throw the results away.
view Start(label: Str, on.start, ...button) {
  <button on.click={if not second_press.is_repeated_click(event) { on.start() }} ...>
    {label}
  </button>
}

// The yard that's being looked back at, which is the last until another is chosen.
pub view RecalledYard(finished: Game) {
  marked = viewed.card else return

  if finished.step_in(viewed.round) is some(step) {
    <p class="hint">"Yard {viewed.round + 1} was at {wording.step_name(step)}."</p>
  }
  <Results marked={marked} shown={viewed.yard.weather}/>
  <TracksSwitch/>
}
