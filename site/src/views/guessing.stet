// The panel while the player watches and pins.
import icons { Icon }
import ../rules/game { Game, most_pins }
import ../rules/pin { Pin }
import ../rules/scrap { look_seconds }
import ../rules/wind { Spin }
import ../state/advice
import ../state/look
import ../state/pinning
import ../state/play
import ../state/second_press
import ../wording
import ./spin_icon { SpinIcon }

pub view Guessing(playing: Game) {
  <hgroup class="brief">
    <p>{wording.yard_title(playing)}</p>
    <h2>{wording.evidence_in(playing, playing.round)}</h2>
  </hgroup>
  <div id="hint" class="hint layers">
    <p class.unseen={advice.words is not none or not playing.pins.is_empty()}>
      "Tap the yard to pin an eye, or draw a loop round it the way that it spins."
    </p>
    <p class.unseen={advice.words is not none or playing.pins.is_empty()}>
      "Tap a pin to reverse it. Drag it to move it, or over the fence to take it out."
    </p>
    <p class="notice" role="status">{advice.words else ""}</p>
  </div>
  <div class="tools">
    <button disabled={not play.can_undo} on.click={pinning.undo()}>
      <Icon name={icons.undo_2}/>
      "Undo"
    </button>
    <Looks left={playing.looks_left}/>
  </div>
  <div class="segmented" role="group" aria-label="Spin of the next pin">
    for spin in Spin.all {
      <button aria-pressed={spin == pinning.spin} on.click={pinning.choose_spin(spin)}>
        <SpinIcon spin={spin}/>
        {spin.label}
      </button>
    }
  </div>
  <button
    class="primary large answer"
    disabled={not play.can_reveal or second_press.is_main_button_held}
    on.click={play.reveal_wind()}
  >
    if not play.can_reveal {
      "Watch the scraps…"
    } else if playing.pins.is_empty() {
      "Nothing spins here"
    } else {
      "Reveal the wind"
    }
  </button>
  <ul class="rows slots" style.--slots={most_pins} aria-label="Your pins" tabindex="-1">
    // The next pin mustn't inherit a removed one's buttons, or a double click would take both out.
    for index, placed in playing.pins key (index, playing.pins.size) {
      <PinRow index={index} placed={placed}/>
    }
  </ul>
}

view Looks(left: Int) {
  <div class="looks">
    <progress
      aria-label="The look"
      max={look_seconds}
      value={max(look.seconds else 0.0, 0.0)}
    ></progress>
    <button disabled={look.is_under_way or left == 0} on.click={play.take_look()}>
      <Icon name={icons.eye}/>
      "Look again"
    </button>
    <small>"{left} left"</small>
  </div>
}

view PinRow(index: Int, placed: Pin) {
  number = index + 1

  <li>
    <span class="pin {placed.spin.name}">{number}</span>
    <span class="grow">{placed.spin.label}</span>
    <button
      class="ghost icon"
      aria-label="Reverse pin {number}"
      on.click={pinning.apply(:flip(index))}
    >
      <Icon name={icons.arrow_left_right}/>
    </button>
    <button
      class="ghost icon"
      aria-label="Remove pin {number}"
      on.click={pinning.apply(:remove(index))}
    >
      <Icon name={icons.x}/>
    </button>
  </li>
}
