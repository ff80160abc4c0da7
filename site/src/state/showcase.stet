// The yard behind the first screen, which shows a wind as scraps and as ribbons by turns.
import random
import ../rules/ribbon
import ../rules/yard { Yard }
import ./play

// It's from no course, so it gives no answer away.
pub live sample = sample_yard()
pub live ribbons = ribbon.weave(@sample.weather)

fn sample_yard() -> Yard {
  var rng = random.new(38)
  Yard(edit rng, 2, 400)
}

pub var shows_ribbons = true
var holds_still = prefers_less_motion()

pub fn prefers_less_motion() -> Bool { Window.matches_media("(prefers-reduced-motion: reduce)") }

task take_turns {
  run while play.game is none and not @holds_still

  loop {
    @shows_ribbons = true
    await sleep(6s)
    @shows_ribbons = false
    await sleep(5s)
  }
}
