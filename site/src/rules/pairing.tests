import ./samples { pin_at }
import ./vector { Vector }
import ./wind { Spin }

fn eye_at(x: F64, spin: Spin = :clockwise) -> Eye { Eye { place: Vector { x }, spin } }

expect best([], [eye_at(0.0)]) == Best { pairing: [], points: 0 }
expect best([pin_at(0.0)], []) == Best { pairing: [none], points: -30 }

test "one pin between two whirls claims only one" {
  expect best([pin_at(95.0)], [eye_at(0.0), eye_at(185.0)]) == Best { pairing: [1], points: 48 }
}

test "of two pins on one whirl, the better claims it and the other strays" {
  expect best([pin_at(60.0), pin_at(10.0)], [eye_at(0.0)])
    == Best { pairing: [none, 0], points: 70 }
}

test "a pin gives up its nearest whirl to one that can reach no other" {
  found = best([pin_at(90.0), pin_at(-95.0)], [eye_at(0.0), eye_at(190.0)])
  expect found == Best { pairing: [1, 0], points: 40 + 44 }
}

test "a far pin with the right spin beats a near one with the wrong spin" {
  found = best([pin_at(0.0, spin: :counterclockwise), pin_at(100.0)], [eye_at(0.0)])
  expect found == Best { pairing: [none, 0], points: 40 - 30 }
}

test "two pins that tie for a whirl don't both get it" {
  expect best([pin_at(-50.0), pin_at(50.0)], [eye_at(0.0)]).points == 80 - 30
}
