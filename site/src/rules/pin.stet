// A pin is a guess at an eye, and this says what one guess is worth.
import json { Json }
import ./ground
import ./survey { Eye }
import ./vector { Vector }
import ./weather { Weather }
import ./wind { Spin }

pub data Pin is Json { place: Vector, spin: Spin }

// Distances are scored in whole decimeters, so that the points agree with the distance shown.
pub const bullseye_decimeters = 5
pub const reach_decimeters = 20

pub const full_points = 100
pub const stray_points = -30

pub fn Pin.decimeters_from(self, eye: Eye) -> Int {
  // It's the distance to the nearest decimeter, which is five units.
  spec units = @place.distance_to(eye.place)
  claim if units <= 2000.0 { (F64(result) - units / 5.0).abs() <= 0.5001 }
  claim if not (units <= 2000.0) { result >= 400 }

  meters = @place.distance_to(eye.place) / ground.units_per_meter
  (meters * 10.0).round().to_int(0, 1_000_000) else 1_000_000
}

pub fn Pin.can_claim(self, eye: Eye) -> Bool {
  claim result == (@decimeters_from(eye) <= 20)

  @decimeters_from(eye) <= reach_decimeters
}

pub fn Pin.points_for(self, eye: Eye) -> Int {
  // README.md's scale, with its numbers written out.
  spec decimeters = @decimeters_from(eye)
  spec for_place = if decimeters <= 5 { 100 } else { 40 + 4 * (20 - decimeters) }
  claim if decimeters > 20 { result == -30 }
  claim if decimeters <= 20 {
    result == if @spin == eye.spin { for_place } else { for_place / 4 }
  }

  points(@decimeters_from(eye), @spin == eye.spin)
}

fn points(decimeters: Int, is_spin_right: Bool) -> Int {
  claim stray_points <= result <= full_points
  claim (result > 0) == (decimeters <= reach_decimeters)
  claim (result == full_points) == (decimeters <= bullseye_decimeters and is_spin_right)

  if decimeters > reach_decimeters { return stray_points }
  for_place = full_points - 4 * (max(decimeters, bullseye_decimeters) - bullseye_decimeters)
  if is_spin_right { for_place } else { for_place / 4 }
}

// Nobody loses points by aiming better, or beats the right spin with the wrong one.
pub proof fn better_guesses_score_more(pin: Pin, other: Pin, eye: Eye) {
  claim if pin.spin == other.spin and pin.decimeters_from(eye) <= other.decimeters_from(eye) {
    pin.points_for(eye) >= other.points_for(eye)
  }

  claim if pin.can_claim(eye) and pin.spin == eye.spin and other.spin != eye.spin {
    pin.points_for(eye) > other.points_for(eye)
  }
}

// Nobody scores by pinning a decoy.
pub proof fn a_pin_on_a_decoy_strays(pin: Pin, shown: Weather) {
  require weather.is_fair(shown)
  require shown.partings.any(it => identical(it.place, pin.place))
    or shown.bends.any(it => identical(it.place, pin.place))

  claim every eye in shown.eyes { not pin.can_claim(eye) } by { a_far_pin_strays(pin, eye) }
}

proof fn a_far_pin_strays(pin: Pin, eye: Eye) {
  claim if pin.place.distance_to(eye.place) >= 130.0 { pin.decimeters_from(eye) > 20 }
}

expect [0, 5, 6, 12, 20, 21].map(it => points(it, true)) == [100, 100, 96, 72, 40, -30]
expect [0, 12, 20, 21].map(it => points(it, false)) == [25, 18, 10, -30]

test "the distance is measured in every direction, to the nearest decimeter" {
  eye = Eye { place: Vector { x: 300.0, y: 700.0 }, spin: :clockwise }
  offsets = [(0.0, 0.0), (-30.0, 40.0), (27.4, 0.0), (0.0, -27.6), (-102.4, 0.0), (0.0, 102.6)]
  pins = offsets.map(((x, y)) => Pin { place: eye.place + Vector { x, y }, spin: :clockwise })
  expect pins.map(it => it.decimeters_from(eye)) == [0, 10, 5, 6, 20, 21]
  expect pins.map(it => it.points_for(eye)) == [100, 80, 100, 96, 40, -30]
}
