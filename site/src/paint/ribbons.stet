// The whole wind, as ribbons whose swells travel at its speed, head first.
import browser
import math { pi }
import ../rules/ribbon { Ribbon }
import ../rules/vector { Vector }
import ./brush { Brush }
import ./pins
import ./scraps

// About how long one swell takes to pass.
const swell_seconds = 3.4

const open_colors: List<Text> = ["#e9dcc0", "#8fa3cf", "#c5c6d6", "#6c7fb3"]

// `growth` goes from 0 to 1 as the ribbons unroll.
pub fn paint(brush: Brush, ribbons: [Ribbon], growth: F64, seconds: F64) {
  for i, shown in ribbons {
    // Each ribbon is out of step with the last, or the swells would march in ranks.
    corners = outline(shown, growth, seconds + F64(i) * 1.31, brush.zoom.sqrt())
    if shown.spin is some(spin) {
      brush.faded(0.92, () => brush.shape(corners, pins.color_of(spin)))
    } else {
      brush.faded(0.62, () => brush.shape(corners, open_colors[i % open_colors.size]))
    }
  }
}

fn outline(shown: Ribbon, growth: F64, seconds: F64, thickness: F64) -> List<Vector> {
  stitches = shown.stitches
  count = (F64(stitches.size) * growth).to_int_clamped(0, stitches.size)

  // A whole number of swells fits a ribbon, so that a loop has no seam.
  period = shown.seconds() / max((shown.seconds() / swell_seconds).round(), 1.0)
  var left = List<Vector>(), right = List<Vector>()
  for i, stitch in stitches[..count] {
    phase = ((stitch.seconds - seconds) / period).floor_mod(1.0)
    tip = if growth < 1.0 { min(F64(count - i) / 8.0, 1.0) } else { 1.0 }
    half_width = (0.7 + 4.3 * (pi * phase.pow(2.6)).sin()) * tip * thickness
    sideways = heading_at(shown, i).turned().with_length(half_width)
    left.push(stitch.place - sideways)
    right.push(stitch.place + sideways)
  }

  left + right.reversed()
}

fn heading_at(shown: Ribbon, i: Int) -> Vector {
  (stitches, last) = (shown.stitches, shown.stitches.size - 1)

  // A loop's two ends are one place, and would show a crack if they had different headings.
  if i == last and shown.spin is not none { return stitches[1].place - stitches[0].place }
  stitches[min(i + 1, last)].place - stitches[max(i - 1, 0)].place
}

// The hat goes round a whirlwind if there is one, and otherwise it blows across the yard.
pub fn paint_hat(brush: Brush, ribbons: [Ribbon], seconds: F64) {
  loops = ribbons.filter(it => it.spin is not none)
  ridden = loops.get(1) else (ribbons.max_by(it => it.stitches.size) else return)
  scraps.paint_hat(brush, ridden.place_after(seconds), 0.4 * (2.0 * seconds).sin())
}
