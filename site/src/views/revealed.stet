// The panel once the wind has been shown, which accounts for every pin and every whirl.
import ../rules/card { Card }
import ../rules/game { Game }
import ../state/help
import ../state/play
import ../state/second_press
import ../state/viewed
import ../wording
import ./results { Results, TracksSwitch }

pub view Revealed(playing: Game, marked: Card) {
  var wants_focus = false

  // The button may be where Reveal just was. It takes the focus once it's no longer held.
  task hold_on_arrival {
    second_press.hold_main_button()
    @wants_focus = true
  }

  // The help holds it too, but then the focus goes back to the help's own button.
  task yield_to_help {
    run while help.is_open

    @wants_focus = false
  }

  <hgroup role="status">
    <p>"{wording.yard_title(playing)} · {wording.evidence_in(playing, playing.round)}"</p>
    <h2>{wording.verdict(marked)}</h2>
  </hgroup>
  <Results marked={marked} shown={viewed.yard.weather}/>
  <div class="onward">
    <TracksSwitch/>
    <button
      class="primary large"
      disabled={second_press.is_main_button_held}
      autofocus={@wants_focus and not second_press.is_main_button_held}
      on.click={play.go_on()}
    >
      {wording.way_on(playing, marked)}
    </button>
  </div>
}
