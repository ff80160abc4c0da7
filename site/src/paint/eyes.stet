// The markers of the whirls' eyes, which turn the way that each one spins.
import math { pi }
import ../rules/survey { Eye }
import ../rules/vector { Vector }
import ../rules/wind { Spin }
import ./answers { backing }
import ./brush { Brush }
import ./pins { color_of, ink }

pub fn paint_large(brush: Brush, eyes: [Eye], seconds: F64) {
  for eye in eyes {
    brush.at(eye.place, 0.0, () => brush.disc(Vector {}, 40.0, backing))
    pins.paint_arrows(brush, eye.place, eye.spin, 30.0, seconds)
    brush.at(eye.place, 0.0, () => brush.disc(Vector {}, 6.0, color_of(eye.spin)))
  }
}

// These fit inside the tracks that pass an eye, and are solid enough to show between hundreds.
pub fn paint_small(brush: Brush, eyes: [Eye], seconds: F64) {
  for eye in eyes {
    paint_broad_arrows(brush, eye.place, eye.spin, seconds)
    brush.at(eye.place, 0.0, () => {
      brush.disc(Vector {}, 9.0, ink)
      brush.disc(Vector {}, 7.5, color_of(eye.spin))
    })
  }
}

// Like a pin's arrows, but close in, and with solid heads wider than any line that may cross them.
fn paint_broad_arrows(brush: Brush, place: Vector, spin: Spin, seconds: F64) {
  shaft = pins.arrow_path(spin, 19.0, seconds)[..=6]
  head = broad_head(shaft[6], spin)
  for angle in [0.0, pi] {
    brush.at(place, angle, () => {
      brush.line(shaft, 9.0, ink)
      brush.line(head, 3.0, ink)
      brush.line(shaft, 6.0, color_of(spin))
      brush.shape(head, color_of(spin))
    })
  }
}

// The outline of a triangle that stands across `neck`, from its tip and back.
fn broad_head(neck: Vector, spin: Spin) -> List<Vector> {
  tip = neck + neck.turned().with_length(15.0 * spin.sign)
  [tip, neck * 0.55, neck * 1.45, tip]
}
