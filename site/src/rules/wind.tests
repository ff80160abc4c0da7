const center = Vector { x: 500.0, y: 500.0 }
const swirl = Swirl { center, radius: 100.0, speed: 150.0, spin: :clockwise }

fn blows(wind: Wind, at: (F64, F64), toward: (F64, F64)) -> Bool {
  velocity = wind.velocity_at(Vector { x: at.0, y: at.1 })
  velocity.distance_to(Vector { x: toward.0, y: toward.1 }) < 0.001
}

test "a clockwise swirl blows right at its top, and down on its right" {
  wind = Wind { swirls: [swirl] }
  expect blows(wind, (500.0, 400.0), (150.0, 0.0))
  expect blows(wind, (600.0, 500.0), (0.0, 150.0))
}

test "a counterclockwise swirl blows left at its top, less the breeze" {
  wind = Wind { breeze: Vector { x: 40.0 }, swirls: [Swirl { ..swirl, spin: :counterclockwise }] }
  expect blows(wind, (500.0, 400.0), (-110.0, 0.0))
}

test "winds that meet arrive along one line and leave along the other" {
  wind = Wind { meeting: Meeting { center, speed: 100.0 } }
  speed = 100.0 / 2.0.sqrt()
  expect blows(wind, (500.0, 370.0), (0.0, speed)) and blows(wind, (500.0, 630.0), (0.0, -speed))
  expect blows(wind, (370.0, 500.0), (-speed, 0.0)) and blows(wind, (630.0, 500.0), (speed, 0.0))
}

test "a scrap goes round a swirl for a minute without drifting off" {
  wind = Wind { swirls: [swirl] }
  var place = Vector { x: 560.0, y: 500.0 }
  for _ in 0..1200 { place = wind.carry(place, 0.05) }
  expect place.distance_to(center).is_near(60.0, 0.01)
}

type Coordinate = Int where 0 <= it <= 1000

test "as much air leaves a place as arrives there" (x: Coordinate, y: Coordinate) {
  meeting = Meeting {
    center: Vector { x: 300.0, y: 650.0 },
    exit: Vector.polar(1.0, 1.0),
    speed: 120.0,
  }

  wind = Wind { breeze: Vector { x: 30.0 }, meeting, swirls: [swirl] }
  (place, right, down) = (Vector { x: F64(x), y: F64(y) }, Vector { x: 0.01 }, Vector { y: 0.01 })
  sideways = wind.velocity_at(place + right).x - wind.velocity_at(place - right).x
  upright = wind.velocity_at(place + down).y - wind.velocity_at(place - down).y
  expect (sideways + upright).abs() < 0.000001
}
