// Whether the help is open.
import ./second_press

pub var is_open = false

pub fn open() { @is_open = true }

// The main button may be right behind the one that closed it.
pub fn close() {
  @is_open = false
  second_press.hold_main_button()
}
