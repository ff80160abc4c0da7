// The keyboard, with which the whole game can be played.
import widgets/shortcuts { Command }
import ../rules/game
import ../rules/gesture
import ../rules/ground
import ../rules/pin { Pin }
import ../rules/vector { Vector }
import ./pinning
import ./play

pub type Action = left | right | up | down | pin | remove | undo | switch_spin | look | answer

pub const commands: List<Command<Action>> = [
  Command { id: :left, label: "Aim left", keys: "left" },
  Command { id: :right, label: "Aim right", keys: "right" },
  Command { id: :up, label: "Aim up", keys: "up" },
  Command { id: :down, label: "Aim down", keys: "down" },
  Command { id: :pin, label: "Place or reverse a pin", keys: "p" },
  Command { id: :remove, label: "Take a pin out", keys: "x" },
  Command { id: :undo, label: "Undo", keys: "u" },
  Command { id: :undo, label: "Undo", keys: "mod+z" },
  Command { id: :switch_spin, label: "Switch the next spin", keys: "s" },
  Command { id: :look, label: "Look again", keys: "l" },
  Command { id: :answer, label: "Reveal the wind", keys: "r" },
]

// It's small enough that every eye has a place to aim at that earns full points.
const aim_step = 25.0

// Where a pin would go. It's none, and isn't drawn, until a key needs it.
pub var aim: Vector? = none

var listener = shortcuts.Listener()

pub fn hide_aim() { @aim = none }

pub fn press(event: KeyEvent) {
  if not play.is_guessing { return }
  action = @listener.press(event, commands) else return
  match action {
    :left => move_aim(-aim_step, 0.0)
    :right => move_aim(aim_step, 0.0)
    :up => move_aim(0.0, -aim_step)
    :down => move_aim(0.0, aim_step)
    _ if event.repeat => {}
    :pin => pin_at_aim()
    :remove => if aimed_pin() is some(index) { pinning.apply(:remove(index)) }
    :undo => pinning.undo()
    :switch_spin => pinning.choose_spin(pinning.spin.reversed())
    :look => play.take_look()
    :answer => play.reveal_wind()
  }
}

fn move_aim(x: F64, y: F64) {
  @aim = game.in_yard((@aim else ground.middle) + Vector { x, y })
}

fn aimed_pin() -> Int? { gesture.pin_under(try @aim, play.pins, 1.0) }

fn pin_at_aim() {
  place = @aim else ground.middle
  @aim = place
  pinning.apply(
    if aimed_pin() is some(index) { :flip(index) } else { :add(Pin { place, spin: pinning.spin }) }
  )
}
