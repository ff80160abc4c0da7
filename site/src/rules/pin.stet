// A pin is a guess at an eye, and this says what one guess is worth.
import json { Json }
import ./ground
import ./survey { Eye }
import ./vector { Vector }
import ./wind { Spin }

pub data Pin is Json { place: Vector, spin: Spin }

// Distances are scored in whole decimeters, so that the points agree with the distance shown.
pub const bullseye_decimeters = 5
pub const reach_decimeters = 20

pub const full_points = 100
pub const stray_points = -30

pub fn Pin.decimeters_from(self, eye: Eye) -> Int {
  meters = @place.distance_to(eye.place) / ground.units_per_meter
  (meters * 10.0).round().to_int(0, 1_000_000) else 1_000_000
}

pub fn Pin.can_claim(self, eye: Eye) -> Bool { @decimeters_from(eye) <= reach_decimeters }

pub fn Pin.points_for(self, eye: Eye) -> Int { points(@decimeters_from(eye), @spin == eye.spin) }

fn points(decimeters: Int, is_spin_right: Bool) -> Int {
  claim stray_points <= result <= full_points
  claim (result > 0) == (decimeters <= reach_decimeters)
  claim (result == full_points) == (decimeters <= bullseye_decimeters and is_spin_right)

  if decimeters > reach_decimeters { return stray_points }
  for_place = full_points - 4 * (max(decimeters, bullseye_decimeters) - bullseye_decimeters)
  if is_spin_right { for_place } else { for_place / 4 }
}

// Nobody loses points by aiming better, or beats the right spin with the wrong one.
pub proof fn better_guesses_score_more(near: Int, far: Int, is_spin_right: Bool) {
  claim if near <= far { points(near, is_spin_right) >= points(far, is_spin_right) }
  claim if far <= reach_decimeters { points(far, true) > points(near, false) }
}

expect [0, 5, 6, 12, 20, 21].map(it => points(it, true)) == [100, 100, 96, 72, 40, -30]
expect [0, 12, 20, 21].map(it => points(it, false)) == [25, 18, 10, -30]
