// Turns the pointer's presses into changes to the pins.
import ../paint/brush
import ../rules/game { PinChange, most_pins }
import ../rules/gesture { Gesture }
import ../rules/ground
import ../rules/pin { Pin }
import ../rules/vector { Vector }
import ../rules/wind { Spin }
import ./advice
import ./play
import ./second_press
import ./sound

// The spin that a tap gives to a new pin.
pub var spin = Spin.clockwise

pub var press: Gesture? = none
var pressing_pointer = 0

pub fn choose_spin(chosen: Spin) { @spin = chosen }

// Any other change ends a press, since it may have renumbered the pin that's held.
pub fn apply(change: PinChange) {
  @press = none
  if play.change_pins(change) {
    sound.knock()
  } else if change is :add(_) and play.is_guessing {
    advice.give("You have only {most_pins} pins. Move one, or take one out.")
  }
}

pub fn undo() {
  if not play.undo() { return }
  @press = none
  sound.knock()
}

fn place_of(event: PointerEvent) -> Vector {
  Vector { x: event.x, y: event.y } * (ground.side / event.width)
}

pub fn begin_press(event: PointerEvent) {
  // A second finger is ignored. But if the same pointer comes down again, its release was lost.
  is_busy = @press is not none and event.id != @pressing_pointer
  if not play.is_guessing or event.button != 0 or is_busy { return }
  if second_press.is_second_half(event) { return }
  @press = Gesture(place_of(event), play.pins, brush.zoom_at(event.width))
  @pressing_pointer = event.id
}

pub fn follow_press(event: PointerEvent) {
  if event.id != @pressing_pointer { return }
  if edit @press is some(moving) { moving.reach(place_of(event)) }
}

pub fn end_press(event: PointerEvent) {
  if event.id != @pressing_pointer { return }
  follow_press(event)
  outcome = (@press else return).outcome(play.pins, @spin)
  @press = none
  if outcome is some(change) {
    apply(change)
  } else {
    advice.give("To place a pin, tap the yard or draw a whole loop.")
  }
}

pub fn cancel_press(event: PointerEvent) {
  if event.id == @pressing_pointer { @press = none }
}

pub fn drop_press() { @press = none }

// The pins as they're drawn, where one that's being dragged follows the pointer.
pub fn shown_pins() -> List<Pin> {
  var shown = copy play.pins
  match @press?.outcome(shown, @spin) {
    some(:move(index, place)) => shown[index].place = game.in_yard(place)
    some(:remove(index)) => shown[index].place = @press?.trail.last() else shown[index].place
    else => {}
  }

  shown
}
