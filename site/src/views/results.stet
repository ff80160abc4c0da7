// What a yard earned, and the switch for its tracks, as a reveal and an end screen both show them.
import ../rules/card { Card, Mark }
import ../rules/weather { Weather }
import ../state/scene
import ../wording
import ./spin_icon { SpinIcon }

pub view Results(marked: Card, shown: Weather) {
  <ul class="rows" aria-label="Results">
    for index, mark in marked.marks key index {
      <MarkRow number={index + 1} mark={mark} shown={shown}/>
    }
    for whirl, eye in shown.eyes key whirl {
      if marked.is_claimed(whirl) { continue }
      <li>
        <SpinIcon spin={eye.spin}/>
        <div class="grow">
          {wording.whirl_name(whirl)} <small>"Missed. It spins {eye.spin.label}."</small>
        </div>
        <b>"0"</b>
      </li>
    }
    if marked.is_calm() and marked.is_read() {
      <li>
        <div class="grow">"No pins" <small>"There were only bends and partings."</small></div>
        <b>{wording.signed(marked.points)}</b>
      </li>
    }
    <li class="total">
      <div class="grow">"This yard"</div>
      <b>"{wording.number(marked.points)} of {marked.possible_points()}"</b>
    </li>
  </ul>
}

view MarkRow(number: Int, mark: Mark, shown: Weather) {
  (title, reason) = wording.fate(mark, shown)

  <li>
    <div class="pin {mark.pin.spin.name}">{number}</div>
    <div class="grow">{title} <small>{reason}</small></div>
    <b class.loss={mark.points < 0}>{wording.signed(mark.points)}</b>
  </li>
}

pub view TracksSwitch() {
  <label>
    <input
      type="checkbox"
      role="switch"
      checked={scene.shows_tracks}
      on.change={scene.show_tracks(checked)}
    />
    "Show what the scraps told you"
  </label>
}
