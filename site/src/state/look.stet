// The look that's under way, which stands still while the help is open.
import ../rules/scrap { look_seconds }
import ./help
import ./second_press

const settling_seconds = 0.7

// How far into the look it is. It starts below zero, to give the player time to settle.
pub var seconds: F64? = none
pub live is_under_way = @seconds is not none
pub live is_running = @is_under_way and not help.is_open

pub fn begin() {
  @seconds = -settling_seconds

  // On a phone, the player may have scrolled down to the button that began the look.
  second_press.scroll_and_hold("yard")
}

pub fn end() { @seconds = none }

task keep_time {
  run while @is_running

  var last_frame = await Window.next_frame()
  loop {
    now = await Window.next_frame()

    // A hidden tab gets no frames, so a long gap counts as a short one and no scrap is missed.
    reached = (@seconds else return) + min(now - last_frame, 100.0) / 1000.0
    last_frame = now
    @seconds = if reached < look_seconds { reached } else { none }
  }
}
