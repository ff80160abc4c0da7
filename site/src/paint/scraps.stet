// Straw, dust and the hat, as they show during a look.
import browser
import math { pi, tau }
import ../rules/scrap { Scrap }
import ../rules/survey { Eye }
import ../rules/vector { Vector }
import ./brush { Brush, xy }

const shadow = "rgb(20 10 4 / 0.35)"
const track_edge = "#0f1830"
const shadow_offset = xy(4.0, 6.0)

// How much of its track a scrap drags behind it, which lets the eye see a curve.
const tail_share = 0.55

pub fn paint(brush: Brush, scraps: [Scrap], seconds: F64) {
  for each_scrap in scraps {
    progress = each_scrap.progress(seconds)
    if not (0.0 < progress < 1.0) { continue }
    brush.faded(2.2 * (pi * progress).sin(), () => paint_one(brush, each_scrap, progress))
  }
}

// Every scrap's whole track at once, which is all the evidence that the player had.
pub fn paint_tracks(brush: Brush, scraps: [Scrap], eyes: [Eye]) {
  // A dark edge sets a track off from an eye's bright marker, and the hat's red from a coral pin.
  // Edges go first, so that none covers a track.
  for shown in scraps {
    middle = shown.place_at(0.5)
    is_by_an_eye = eyes.any(eye => eye.place.distance_to(middle) < 45.0 * brush.zoom)
    if is_by_an_eye or shown.kind == :hat { brush.arrow(shown.track, 4.2 * brush.zoom, track_edge) }
  }

  for shown in scraps {
    brush.arrow(
      shown.track,
      2.4 * brush.zoom,
      if shown.kind == :hat { "#ff6a55" } else { "#ffd866" },
    )
  }
}

fn paint_one(brush: Brush, shown: Scrap, progress: F64) {
  paint_tail(brush, shown, progress)
  place = shown.place_at(progress)

  // Each scrap rocks to and fro at its own angle. If it spun, that would look like a clue.
  rocking = 0.35 * (progress * tau + shown.appears).sin()
  tilt = shown.appears * 97.0 + rocking
  match shown.kind {
    :straw => paint_straw(brush, place, tilt)
    :dust => paint_dust(brush, place, tilt)
    :hat => paint_hat(brush, place, rocking)
  }
}

fn paint_tail(brush: Brush, shown: Scrap, progress: F64) {
  // Ever shorter lines are laid on one another, so the tail fades toward its end.
  points = List.filled_by(9, i => shown.place_at(progress - tail_share * F64(i) / 8.0))
  for length in [9, 7, 5, 3] {
    brush.line(points[..length], (4.6 - 0.3 * F64(length)) * brush.zoom, "rgb(255 236 200 / 0.16)")
  }
}

fn paint_straw(brush: Brush, place: Vector, tilt: F64) {
  stalk = [xy(-12.0, 1.0), xy(2.0, -1.0), xy(12.0, 1.5)]
  brush.at(place + shadow_offset, tilt, () => brush.line(stalk, 3.4, shadow))
  brush.at(place, tilt, () => {
    brush.line([stalk[1], xy(9.0, -6.0)], 2.0, "#e5b445")
    brush.line(stalk, 3.4, "#ffd866")
  })
}

fn paint_dust(brush: Brush, place: Vector, tilt: F64) {
  brush.at(place, tilt, () => {
    brush.disc(Vector {}, 9.0, "rgb(255 240 215 / 0.14)")
    brush.disc(Vector {}, 3.6, "#fff3df")
    for speck in [xy(7.0, 2.0), xy(-4.0, 6.0), xy(-3.0, -7.0)] { brush.disc(speck, 1.5, "#f0dcbd") }
  })
}

// The hat is drawn a little from the side, since from above it would look like a target.
pub fn paint_hat(brush: Brush, place: Vector, tilt: F64) {
  brush.at(place + shadow_offset * 2.0, tilt, () => brush.oval(xy(0.0, 5.0), 28.0, 12.0, shadow))
  brush.at(place, tilt, () => {
    brush.oval(xy(0.0, 6.5), 29.0, 12.0, "#b8893f")
    brush.oval(xy(0.0, 5.0), 28.0, 11.0, "#f0cd85")
    brush.line([xy(12.0, 1.0), xy(23.0, -3.0), xy(31.0, -1.0)], 3.0, "#d8402f")
    brush.oval(xy(0.0, 1.0), 14.5, 8.5, "#d8402f")
    brush.oval(xy(0.0, -6.0), 13.5, 10.5, "#e9c274")
    brush.oval(xy(-1.0, -9.5), 10.5, 6.0, "#fde9b4")
  })
}
