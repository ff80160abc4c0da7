// These check the answers by ways that share nothing with the survey but the wind itself.
import ./samples { weather_for }

// How many times a scrap that's dropped beside a place goes clockwise round it while staying close.
fn laps_round(wind: Wind, center: Vector) -> F64 {
  var place = center + Vector { x: 30.0 }, angle = 0.0
  for _ in 0..400 {
    next = wind.carry(place, 0.05)
    (from, to) = (place - center, next - center)
    angle += from.turn_to(to).atan2(from.along(to))
    place = next
    if to.length() > 100.0 { break }
  }

  angle / tau
}

test "a scrap circles every eye the way that it spins, and circles no decoy" (
  seed: Int,
  whirls: WhirlCount,
) {
  weather = weather_for(seed, whirls)
  for eye in weather.eyes {
    expect weather.wind.velocity_at(eye.place).length() < 0.01
    expect laps_round(weather.wind, eye.place) * eye.spin.sign > 2.0
  }

  expect not weather.partings.is_empty() and not weather.bends.is_empty()
  for decoy in weather.decoys() { expect laps_round(weather.wind, decoy).abs() < 1.0 }
}

// How many times the wind's direction turns on a walk round a square. That's 1 if the square holds
// an eye, -1 if it holds a parting, and otherwise 0.
fn winding(corners: [Vector]) -> Int {
  var angle = 0.0
  for i, from in corners {
    to = corners[(i + 1) % corners.size]
    angle += from.turn_to(to).atan2(from.along(to))
  }

  (angle / tau).round().to_int_clamped()
}

test "a sweep of the whole yard finds the same eyes, and no others" {
  weather = weather_for(each(0..150), each(0, 1, 2, 3))
  velocities = List.filled_by(101, row => {
    List.filled_by(
      101,
      column => weather.wind.velocity_at(Vector { x: F64(column), y: F64(row) } * 10.0),
    )
  })

  var swept = List<Vector>()
  for row in 0..100 {
    (top, bottom) = (velocities[row], velocities[row + 1])
    for column in 0..100 {
      if winding([top[column], top[column + 1], bottom[column + 1], bottom[column]]) == 1 {
        swept.push(Vector { x: F64(column) + 0.5, y: F64(row) + 0.5 } * 10.0)
      }
    }
  }

  expect swept.size == weather.eyes.size
  expect swept.all(place => weather.eyes.any(eye => eye.place.distance_to(place) < 8.0))
}

test "a parting is still, and a bend is not" (seed: Int, whirls: WhirlCount) {
  weather = weather_for(seed, whirls)
  expect weather.partings.all(parting => weather.wind.velocity_at(parting.place).length() < 0.01)
  expect weather.bends.all(bend => weather.wind.velocity_at(bend.place).length() > 10.0)
}

test "enough proposals are fair that brewing never takes long" {
  whirls = each(0, 1, 2, 3)
  var rng = random.new(1), fair = 0
  for _ in 0..300 {
    if fair_weather(propose(edit rng, whirls))?.eyes.size == whirls { fair += 1 }
  }

  expect fair >= 15
}
