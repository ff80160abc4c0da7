// What the reveal writes over the ribbons: the decoys, the whirls' names, and how each pin did.
import browser
import math { pi }
import ../rules/card { Mark }
import ../rules/ground
import ../rules/survey { Eye, Parting }
import ../rules/vector { Vector }
import ../rules/weather { Weather }
import ../wording
import ./brush { Brush, xy }
import ./pins { chalk, color_of, ink }

pub const backing = "rgb(10 16 34 / 0.86)"
const decoy_color = "#cfd6ea"

pub fn paint_decoys(brush: Brush, shown: Weather) {
  for parting in shown.partings { paint_parting(brush, parting) }
  for bend in shown.bends { paint_bend(brush, bend) }
}

pub fn paint_names(brush: Brush, eyes: [Eye]) {
  for whirl, eye in eyes {
    paint_label(brush, eye.place, 56.0, wording.whirl_name(whirl), color_of(eye.spin))
  }
}

// Two arrows come in, and two go out along the parting's exit.
fn paint_parting(brush: Brush, parting: Parting) {
  brush.at(parting.place, parting.exit.angle(), () => {
    brush.disc(Vector {}, 30.0, backing)
    for sign in [1.0, -1.0] {
      brush.arrow([xy(8.0, 0.0) * sign, xy(24.0, 0.0) * sign], 2.4, decoy_color)
      brush.arrow([xy(0.0, 24.0) * sign, xy(0.0, 7.0) * sign], 2.4, decoy_color)
    }
  })

  paint_label(brush, parting.place, 44.0, "parting", decoy_color)
}

// The arrow swerves as the wind does, to its left for a clockwise bend and then to its right.
fn paint_bend(brush: Brush, bend: weather.Bend) {
  swerve = List.filled_by(13, i => {
    along = F64(i - 6) / 6.0
    xy(21.0 * along, bend.spin.sign * (5.0 - 14.0 * (pi / 2.0 * along).cos()))
  })

  brush.at(bend.place, bend.heading.angle(), () => {
    brush.disc(Vector {}, 30.0, backing)
    brush.arrow(swerve, 2.4, decoy_color)
  })

  paint_label(brush, bend.place, 44.0, "bend", decoy_color)
}

// A pin is tied to the eye that it claims, and a stray is crossed out. Its head goes on top.
pub fn paint_mark(brush: Brush, mark: Mark, number: Int, eyes: [Eye]) {
  if mark.hit is some(hit) and eyes.get(hit.whirl) is some(eye) {
    brush.line([mark.pin.place, eye.place], 7.0 * brush.zoom, ink)
    brush.line([mark.pin.place, eye.place], 3.0 * brush.zoom, chalk)
    brush.disc(eye.place, 6.0 * brush.zoom, color_of(eye.spin))
  } else {
    for angle in [pi / 4.0, -pi / 4.0] {
      brush.at(mark.pin.place, angle, () => {
        brush.line([xy(-26.0, 0.0), xy(26.0, 0.0)], 9.0, ink)
        brush.line([xy(-26.0, 0.0), xy(26.0, 0.0)], 4.5, chalk)
      })
    }
  }

  pins.paint_head(brush, mark.pin, number)
}

// A label goes under its place, or over it if the fence is in the way.
fn paint_label(brush: Brush, place: Vector, drop: F64, text: Str, color: Str) {
  half_width = 4.9 * F64(text.size)
  fits_below = place.y + (drop + 16.0) * brush.zoom < ground.side
  y = place.y + (if fits_below { drop } else { -drop }) * brush.zoom
  x = ground.nearest_inside(place, (half_width + 16.0) * brush.zoom).x
  brush.at(xy(x, y), 0.0, () => {
    brush.line([xy(-half_width, 0.0), xy(half_width, 0.0)], 28.0, backing)
    brush.write(text, xy(0.0, 1.0), 18.0, color)
  })
}
