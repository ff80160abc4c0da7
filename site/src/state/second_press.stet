// A first press can change the screen, so that a second one lands on something that it wasn't meant
// for. Stet itself drops the rest of a double click if another control has come under it within
// half a second, and that's all that most buttons need. This file has the guards for three that
// need more.
//
// - The main button answers a yard or leaves its reveal, so even a slow second tap is costly. It's
//   disabled while `is_main_button_held`. Call `hold_main_button` from any new step that could
//   bring it to where another control just was.
// - A button that throws an end screen away ignores a click that `is_repeated_click`, however long
//   the system allows for a double click.
// - The yard isn't a control, so Stet drops nothing there. It ignores a press that
//   `is_second_half`.
//
// The main button also waits for a yard's first look. That's a rule of the game, which the key R
// obeys too, so it's in `play.can_reveal`.
import page
import ../rules/vector { Vector }

// A tap that comes within this time of a change to the screen was aimed at what was there before.
const reaching_time = 900ms

// The two halves of a double click are closer together than this.
const double_click_ms = 500.0
const double_click_pixels = 24.0

pub live is_main_button_held = hold_main_button.running

pub action hold_main_button() {
  restart if running

  await sleep(reaching_time)
}

// Scrolls to an element unless all of it is in sight. That moves the main button, so it's held.
pub fn scroll_and_hold(id: Str) {
  (_, height) = Window.size()
  if page.rect("#{id}") is some(box) and (box.y < -1.0 or box.y + box.height > F64(height + 1)) {
    hold_main_button()
  }

  Window.scroll_into_view(id)
}

pub fn is_repeated_click(click: PointerEvent) -> Bool { click.click_count >= 2 }

// How the last press that wasn't on the yard ended.
var release_elsewhere: PointerEvent? = none

pub fn note_release_elsewhere(release: PointerEvent) { @release_elsewhere = release }

// The first half of a double click can close the help, or scroll the yard under the pointer. Unlike
// a click, a press doesn't say which half it is, so this goes by the release before it.
pub fn is_second_half(press: PointerEvent) -> Bool {
  first = @release_elsewhere else return false
  moved = Vector { x: press.client_x - first.client_x, y: press.client_y - first.client_y }
  press.time_stamp - first.time_stamp < double_click_ms and moved.length() < double_click_pixels
}
