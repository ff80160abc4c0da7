// The bare yard, seen from above. It never moves, so it has a canvas of its own under the rest.
import browser
import math { tau }
import random { Rng }
import ../rules/ground { between, random_place, side }
import ../rules/vector { Vector }
import ./brush { Brush, xy }

const shadow = "rgb(25 14 6 / 0.35)"

pub fn paint(canvas: HTMLCanvasElement) {
  brush = Brush.sized(canvas, 1400, 1.0) else return
  var rng = random.new(4)
  paint_dirt(brush, edit rng)
  for _ in 0..16 { paint_crack(brush, edit rng) }
  for _ in 0..46 { paint_pebble(brush, edit rng) }
  for _ in 0..70 { paint_weed(brush, edit rng) }
  paint_fence(brush)
}

fn paint_dirt(brush: Brush, edit rng: Rng) {
  light = brush.pen.create_radial_gradient(420, 380, 60, 500, 500, 780)
  light.add_color_stop(0, "#80593a")
  light.add_color_stop(1, "#523622")
  brush.pen.fill_style = light
  brush.pen.fill_rect(0, 0, side, side)
  for i in 0..90 {
    paint_patch(brush, edit rng, if i % 2 == 0 { "255 205 150" } else { "40 20 10" })
  }

  for i in 0..7000 {
    color = if i % 2 == 0 { "rgb(255 220 170 / 0.07)" } else { "rgb(30 15 5 / 0.13)" }
    brush.disc(random_place(edit rng, 0.0), between(edit rng, 0.5, 1.6), color)
  }
}

fn paint_patch(brush: Brush, edit rng: Rng, color: Str) {
  (center, radius) = (random_place(edit rng, 0.0), between(edit rng, 40.0, 150.0))
  blur = brush.pen.create_radial_gradient(center.x, center.y, 0, center.x, center.y, radius)
  blur.add_color_stop(0, "rgb({color} / 0.06)")
  blur.add_color_stop(1, "rgb({color} / 0)")
  brush.pen.fill_style = blur
  brush.pen.fill_rect(center.x - radius, center.y - radius, 2.0 * radius, 2.0 * radius)
}

// Cracks and pebbles are landmarks, by which to remember where a scrap went.
fn paint_crack(brush: Brush, edit rng: Rng) {
  fork = random_place(edit rng, 60.0)
  first_heading = between(edit rng, 0.0, tau)
  for branch in 0..3 {
    heading = first_heading + tau * F64(branch) / 3.0
    var points: List<Vector> = [fork]
    for i in 0..rng.between(2, 6) {
      points.push(points[i] + Vector.polar(heading + between(edit rng, -0.8, 0.8), 11.0))
    }

    brush.line(points, 1.2, "rgb(35 18 8 / 0.24)")
  }
}

fn paint_pebble(brush: Brush, edit rng: Rng) {
  (center, radius) = (random_place(edit rng, 30.0), between(edit rng, 2.0, 5.5))
  brush.disc(center + xy(1.5, 2.0), radius, shadow)
  brush.disc(center, radius, "#76604d")
  brush.disc(center - xy(0.25, 0.3) * radius, radius * 0.55, "#86705b")
}

// Weeds only grow along the fence, where nobody walks.
fn paint_weed(brush: Brush, edit rng: Rng) {
  along = between(edit rng, -side / 2.0, side / 2.0)
  var offset = xy(along, side / 2.0 - between(edit rng, 6.0, 26.0))
  for _ in 0..rng.below(4) { offset = offset.turned() }
  root = ground.middle + offset
  for blade in 0..9 {
    tip = root + Vector.polar(between(edit rng, 0.0, tau), between(edit rng, 6.0, 17.0))
    brush.line([root, tip], 1.8, if blade % 2 == 0 { "#69683a" } else { "#4e522c" })
  }
}

fn paint_fence(brush: Brush) {
  (near, far) = (11.0, side - 11.0)
  corners = [xy(near, near), xy(far, near), xy(far, far), xy(near, far), xy(near, near)]
  brush.line(corners.map(corner => corner + xy(5.0, 7.0)), 9.0, shadow)
  brush.line(corners, 9.0, "#8d7458")
  brush.line(corners.map(corner => corner - xy(2.0, 2.0)), 2.0, "#ad9472")
  for i in 0..4 {
    for step in 0..8 {
      post = corners[i] + (corners[i + 1] - corners[i]) * (F64(step) / 8.0)
      brush.line([post, post + xy(9.0, 13.0)], 17.0, shadow)
      brush.disc(post, 10.0, "#5c4630")
      brush.disc(post, 8.0, "#b39a77")
      brush.ring(post, 4.0, 1.0, "#8d7458")
    }
  }
}
