// The panel once the wind has been shown, which accounts for every pin and every whirl.
import ../rules/card { Card, Mark }
import ../rules/game { Game }
import ../rules/weather { Weather }
import ../state/help
import ../state/play
import ../state/scene
import ../state/second_press
import ../state/viewed
import ../wording
import ./spin_icon { SpinIcon }

pub view Revealed(playing: Game, marked: Card) {
  var wants_focus = false

  // The button may be where Reveal just was. It takes the focus once it's no longer held.
  task hold_on_arrival {
    second_press.hold_main_button()
    @wants_focus = true
  }

  // The help holds it too, but then the focus goes back to the help's own button.
  task yield_to_help {
    run while help.is_open

    @wants_focus = false
  }

  <hgroup role="status">
    <p>"{wording.yard_title(playing)} · {wording.evidence_in(playing, playing.round)}"</p>
    <h2>{wording.verdict(marked)}</h2>
  </hgroup>
  <Results marked={marked} shown={viewed.yard.weather}/>
  <div class="onward">
    <TracksSwitch/>
    <button
      class="primary large"
      disabled={second_press.is_main_button_held}
      autofocus={@wants_focus and not second_press.is_main_button_held}
      on.click={play.go_on()}
    >
      {wording.way_on(playing, marked)}
    </button>
  </div>
}

pub view Results(marked: Card, shown: Weather) {
  <ul class="rows" aria-label="Results">
    for index, mark in marked.marks key index {
      <MarkRow number={index + 1} mark={mark} shown={shown}/>
    }
    for whirl, eye in shown.eyes key whirl {
      if marked.is_claimed(whirl) { continue }
      <li>
        <SpinIcon spin={eye.spin}/>
        <div class="grow">
          {wording.whirl_name(whirl)} <small>"Missed. It spins {eye.spin.label}."</small>
        </div>
        <b>"0"</b>
      </li>
    }
    if marked.is_calm() and marked.is_read() {
      <li>
        <div class="grow">"No pins" <small>"There were only bends and partings."</small></div>
        <b>{wording.signed(marked.points)}</b>
      </li>
    }
    <li class="total">
      <div class="grow">"This yard"</div>
      <b>"{wording.number(marked.points)} of {marked.possible_points()}"</b>
    </li>
  </ul>
}

pub view TracksSwitch() {
  <label>
    <input
      type="checkbox"
      role="switch"
      checked={scene.shows_tracks}
      on.change={scene.show_tracks(checked)}
    />
    "Show what the scraps told you"
  </label>
}

view MarkRow(number: Int, mark: Mark, shown: Weather) {
  (title, reason) = wording.fate(mark, shown)

  <li>
    <div class="pin {mark.pin.spin.name}">{number}</div>
    <div class="grow">{title} <small>{reason}</small></div>
    <b class.loss={mark.points < 0}>{wording.signed(mark.points)}</b>
  </li>
}
