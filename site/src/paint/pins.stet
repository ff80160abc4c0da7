// The player's pins, and the signs of one that's about to be placed.
import browser
import math { pi }
import ../rules/pin { Pin }
import ../rules/vector { Vector }
import ../rules/wind { Spin }
import ./brush { Brush, xy }

pub const ink = "#1a130e"
pub const chalk = "#fff6e5"

// These match --clockwise and --counterclockwise in style.css.
pub table color_of(spin: Spin) -> Str {
  :clockwise        => "#ff8f6b"
  :counterclockwise => "#5fdcd4"
}

// `seconds` turns the arrows, so that a pin is seen to spin the way that it says.
pub fn paint(brush: Brush, shown: Pin, number: Int, seconds: F64) {
  paint_arrows(brush, shown.place, shown.spin, 27.0, seconds)
  paint_head(brush, shown, number)
}

pub fn paint_head(brush: Brush, shown: Pin, number: Int) {
  brush.at(shown.place, 0.0, () => {
    brush.disc(Vector {}, 16.0, ink)
    brush.disc(Vector {}, 13.5, color_of(shown.spin))
    brush.write("{number}", xy(0.0, 1.0), 17.0, ink)
  })
}

// Two arrows that chase each other round a place.
pub fn paint_arrows(brush: Brush, place: Vector, spin: Spin, radius: F64, seconds: F64) {
  arc = arrow_path(spin, radius, seconds)
  for angle in [0.0, pi] {
    brush.at(place, angle, () => {
      brush.arrow(arc, 7.5, ink)
      brush.arrow(arc, 3.5, color_of(spin))
    })
  }
}

// One arrow, from its tail to its head.
pub fn arrow_path(spin: Spin, radius: F64, seconds: F64) -> List<Vector> {
  List.filled_by(9, i => Vector.polar(spin.sign * (1.6 * seconds + 0.26 * F64(i)), radius))
}

pub fn paint_trail(brush: Brush, trail: [Vector]) {
  brush.faded(0.6, () => brush.line(trail, 4.0 * brush.zoom, chalk))
}

// The cross hairs where the keyboard will place a pin.
pub fn paint_aim(brush: Brush, place: Vector) {
  for quarter in 0..4 {
    brush.at(place, pi / 2.0 * F64(quarter), () => {
      brush.line([xy(18.0, 0.0), xy(42.0, 0.0)], 7.0, ink)
      brush.line([xy(18.0, 0.0), xy(42.0, 0.0)], 3.0, chalk)
    })
  }
}
