import ../rules/ribbon { Stitch }

// It runs to the right along the top of the yard, at 100 units a second.
fn straight_ribbon() -> Ribbon {
  stitches =
    List.filled_by(69, i => Stitch { place: Vector { x: 5.0 * F64(i) }, seconds: 0.05 * F64(i) })
  Ribbon { stitches, spin: none }
}

fn widest_at(seconds: F64) -> F64 {
  outline(straight_ribbon(), 1.0, seconds, 1.0).max_by(corner => corner.y)?.x
    else panic("it's empty")
}

test "a ribbon's swell travels with the wind" { expect widest_at(0.5) - widest_at(0.0) == 50.0 }

test "a ribbon unrolls from where the wind comes in" {
  expect outline(straight_ribbon(), 0.0, 0.0, 1.0).is_empty()
  expect outline(straight_ribbon(), 0.5, 0.0, 1.0).map(corner => corner.x).max() == 165.0
}
