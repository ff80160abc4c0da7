import ./wind { Meeting, Swirl }

fn swirl_at(x: F64, y: F64, spin: Spin) -> Swirl {
  Swirl { center: Vector { x, y }, radius: 100.0, speed: 150.0, spin }
}

fn is_at(place: Vector, x: F64, y: F64) -> Bool { place.distance_to(Vector { x, y }) < 0.1 }

test "a swirl in still air has its eye at its center" {
  spin = each(Spin.clockwise, Spin.counterclockwise)
  [eye] = survey(Wind { swirls: [swirl_at(412.0, 587.0, spin)] }).eyes else panic("not one eye")
  expect is_at(eye.place, 412.0, 587.0) and eye.spin == spin
}

test "a breeze moves the eye to where the swirl blows against it, and winds part further out" {
  // Half a radius from its center, the swirl blows at 150 * 0.5 * (4 / 3.25)^2 = 113.61.
  found =
    survey(Wind { breeze: Vector { x: 113.61 }, swirls: [swirl_at(500.0, 400.0, :clockwise)] })
  ([eye], [parting]) = (found.eyes, found.partings) else panic("not one of each")
  expect is_at(eye.place, 500.0, 450.0)
  expect parting.place.x.is_near(500.0, 0.1) and parting.place.y > 500.0
}

test "neighbors that spin alike draw their eyes together, and opposites push them apart" {
  left = swirl_at(350.0, 500.0, :clockwise)
  alike = survey(Wind { swirls: [left, swirl_at(650.0, 500.0, :clockwise)] })
  opposed = survey(Wind { swirls: [left, swirl_at(650.0, 500.0, :counterclockwise)] })
  expect alike.eyes.map(eye => eye.place.x.round()) == [373.0, 627.0]
  expect opposed.eyes.map(eye => eye.place.x.round()) == [333.0, 667.0]
  expect alike.partings.any(parting => is_at(parting.place, 500.0, 500.0))
}

test "a swirl that the breeze overpowers has no eye" {
  wind = Wind { breeze: Vector { x: 200.0 }, swirls: [swirl_at(500.0, 500.0, :clockwise)] }
  expect survey(wind) == Survey {}
}

test "a swirl that the breeze only just overpowers leaves a lull" {
  found = survey(Wind { breeze: Vector { x: 155.0 }, swirls: [swirl_at(500.0, 500.0, :clockwise)] })
  expect found.eyes.is_empty() and found.lulls == [Vector { x: 500.0, y: 600.0 }]
}

test "winds that meet make a parting and no eye" {
  exit = Vector.polar(each(0.0, 0.7, 1.5708, 2.5), 1.0)
  meeting = Meeting { center: Vector { x: 310.0, y: 640.0 }, exit, speed: 120.0 }
  found = survey(Wind { meeting })
  [parting] = found.partings else panic("not one parting")
  expect found.eyes.is_empty() and is_at(parting.place, 310.0, 640.0)
  expect parting.exit.along(exit).abs().is_near(1.0, 0.001)
}
