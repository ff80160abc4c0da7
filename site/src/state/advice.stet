// Why the last press placed no pin. It shows for a few seconds, in place of the hint.
import ./look
import ./second_press

pub var words: Text? = none

pub action give(reason: Text) {
  restart if running

  @words = reason

  // In a short window, scrolling to it would hide some of the look.
  if not look.is_under_way { second_press.scroll_and_hold("hint") }
  await sleep(5s)
  clear()
}

pub fn clear() { @words = none }
