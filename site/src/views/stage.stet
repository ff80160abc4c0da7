// The yard on the page: one canvas for the earth, and one over it for all that moves.
import browser
import ../paint/brush { Brush }
import ../paint/earth
import ../paint/pins
import ../paint/scraps
import ../state/pinning
import ../state/play

pub view Stage() {
  <div class="stage">
    <canvas class="earth" aria-hidden="true" on.mount={earth.paint(element)}></canvas>
    <canvas
      id="yard"
      class.pinning={play.is_guessing}
      role="img"
      aria-label="The yard"
      on.mount={await animate(element)}
      on.pointerdown={pinning.begin_press(event)}
      on.pointermove={pinning.follow_press(event)}
      on.pointerup={pinning.end_press(event)}
      on.pointercancel={pinning.cancel_press()}
    ></canvas>
  </div>
}

fn animate(canvas: HTMLCanvasElement) {
  loop {
    now = await Window.next_frame()
    brush = Brush.fitted_to(canvas) else return
    paint_guessing(brush, now / 1000.0)
  }
}

fn paint_guessing(brush: Brush, seconds: F64) {
  if pinning.press is some(press) and press.held is none { pins.paint_trail(brush, press.trail) }
  for index, shown in pinning.shown_pins() { pins.paint(brush, shown, index + 1, seconds) }

  // Scraps go over the pins, so that a pin never hides the evidence.
  if play.look is some(elapsed) { scraps.paint(brush, play.yard.scraps, elapsed) }
}
