// The yard on the page: one canvas for the earth, and one over it for all that moves.
import browser
import ../paint/brush { Brush }
import ../paint/earth
import ../state/keys
import ../state/pinning
import ../state/play
import ../state/scene

pub view Stage() {
  <div class="stage" class.night={scene.is_night}>
    <canvas class="earth" aria-hidden="true" on.mount={keep_earth_painted(element)}></canvas>
    <canvas
      id="yard"
      class.pinning={play.is_guessing}
      role="img"
      aria-label="The yard"
      on.mount={await animate(element)}
      on.pointerdown={
        keys.hide_aim()
        pinning.begin_press(event)
      }
      on.pointermove={pinning.follow_press(event)}
      on.pointerup={
        // The page takes any release that reaches it for one that wasn't on the yard.
        event.stop_propagation()
        pinning.end_press(event)
      }
      on.pointercancel={pinning.cancel_press(event)}
    ></canvas>
  </div>
}

// The browser wipes its canvases when it resets its graphics.
fn keep_earth_painted(canvas: HTMLCanvasElement) {
  canvas.on_contextrestored(_ => earth.paint(canvas))
  earth.paint(canvas)
}

fn animate(canvas: HTMLCanvasElement) {
  var painted = scene.subject, changed_at = await Window.next_frame()
  loop {
    now = await Window.next_frame()
    if scene.subject != painted { changed_at = now }
    painted = scene.subject
    scene.paint(Brush.fitted_to(canvas) else return, (now - changed_at) / 1000.0)
  }
}
