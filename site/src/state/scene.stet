// What the canvas shows in each frame.
import ../paint/answers
import ../paint/brush { Brush }
import ../paint/eyes
import ../paint/pins
import ../paint/ribbons
import ../paint/scraps
import ../rules/card { Card }
import ../rules/scrap { look_seconds }
import ./help
import ./keys
import ./look
import ./pinning
import ./play
import ./showcase
import ./viewed

const unroll_seconds = 1.6

// Night falls whenever the ribbons show, so that they stand out.
pub live is_night = if play.game is none { showcase.shows_ribbons } else { not play.is_guessing }

// The picture's animation starts over whenever this changes.
pub live subject = (@is_night, viewed.round)

pub var shows_tracks = false

pub fn show_tracks(is_on: Bool) { @shows_tracks = is_on }

// `elapsed` is how many seconds it's been since the subject changed.
pub fn paint(brush: Brush, elapsed: F64) {
  // For someone who asks for less motion, everything but a look's scraps holds still.
  age = if showcase.prefers_less_motion() { 2.0 * unroll_seconds } else { elapsed }
  if play.game is none {
    paint_showcase(brush, age)
  } else if viewed.card is some(marked) {
    paint_reveal(brush, marked, age)
  } else {
    paint_guessing(brush, age)
  }
}

fn paint_showcase(brush: Brush, age: F64) {
  if showcase.shows_ribbons {
    ribbons.paint(brush, showcase.ribbons, age / unroll_seconds, age)
    brush.faded(age, () => ribbons.paint_hat(brush, showcase.ribbons, age))
    brush.faded(answer_opacity(age), () => {
      shown = showcase.sample.weather
      answers.paint_decoys(brush, shown)
      eyes.paint_large(brush, shown.eyes, age)
      answers.paint_names(brush, shown.eyes)
    })
  } else {
    brush.faded(1.0 - age, () => ribbons.paint(brush, showcase.ribbons, 1.0, age + 6.0))
    scraps.paint(brush, showcase.sample.scraps, age.floor_mod(look_seconds))
  }
}

fn paint_guessing(brush: Brush, age: F64) {
  if pinning.press is some(press) and press.held is none { pins.paint_trail(brush, press.trail) }
  for index, shown in pinning.shown_pins() { pins.paint(brush, shown, index + 1, age) }
  if keys.aim is some(place) { pins.paint_aim(brush, place) }

  // Scraps that stood still behind the help could be studied for more than their moment.
  if help.is_open { return }

  // Scraps go over the pins, so that a pin never hides the evidence.
  if look.seconds is some(elapsed) { scraps.paint(brush, viewed.yard.scraps, elapsed) }
}

// These are all of a reveal's layers, from the bottom up.
fn paint_reveal(brush: Brush, marked: Card, age: F64) {
  shown = viewed.yard.weather
  ribbon_opacity = if @shows_tracks { 0.5 } else { 1.0 }
  brush.faded(ribbon_opacity, () => ribbons.paint(brush, viewed.ribbons, age / unroll_seconds, age))
  if not @shows_tracks {
    brush.faded(age - 0.5, () => ribbons.paint_hat(brush, viewed.ribbons, age))
  }

  // These heads keep the pins in sight until the answers have faded in. Each mark then has its head
  // again, since a marker, a tie or a cross may have covered this one.
  for index, mark in marked.marks { pins.paint_head(brush, mark.pin, index + 1) }
  brush.faded(answer_opacity(age), () => {
    answers.paint_decoys(brush, shown)
    if not @shows_tracks { eyes.paint_large(brush, shown.eyes, age) }
    answers.paint_names(brush, shown.eyes)
    for index, mark in marked.marks { answers.paint_mark(brush, mark, index + 1, shown.eyes) }
  })

  // The eyes go over the dimmed pins, so that one with the wrong spin can't pass for an eye. The
  // tracks go last, so that nothing hides them.
  if @shows_tracks {
    brush.dim(0.5)
    brush.faded(answer_opacity(age), () => eyes.paint_small(brush, shown.eyes, age))
    scraps.paint_tracks(brush, viewed.yard.scraps, shown.eyes)
  }
}

// The answers come once the player has seen the ribbons unroll.
fn answer_opacity(age: F64) -> F64 { 2.0 * (age - 1.1) }
