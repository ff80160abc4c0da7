// The yard on the page: one canvas for the earth, and one over it for all that moves.
import browser
import ../paint/brush { Brush }
import ../paint/earth
import ../paint/scraps
import ../state/play

pub view Stage() {
  <div class="stage">
    <canvas class="earth" aria-hidden="true" on.mount={earth.paint(element)}></canvas>
    <canvas id="yard" role="img" aria-label="The yard" on.mount={await animate(element)}></canvas>
  </div>
}

fn animate(canvas: HTMLCanvasElement) {
  loop {
    _ = await Window.next_frame()
    brush = Brush.fitted_to(canvas) else return
    if play.look is some(seconds) { scraps.paint(brush, play.yard.scraps, seconds) }
  }
}
