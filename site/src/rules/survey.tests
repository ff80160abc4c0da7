import ./wind { Meeting, Swirl }

fn swirl_at(x: F64, y: F64, spin: Spin) -> Swirl {
  Swirl { center: Vector { x, y }, radius: 100.0, speed: 150.0, spin }
}

fn is_at(place: Vector, x: F64, y: F64) -> Bool { place.distance_to(Vector { x, y }) < 0.1 }

test "a swirl in still air has its eye at its center" {
  spin = each(Spin.clockwise, Spin.counterclockwise)
  [eye] = survey(Wind { swirls: [swirl_at(412.0, 587.0, spin)] }).eyes else panic("not one eye")
  expect is_at(eye.place, 412.0, 587.0) and eye.spin == spin
}

test "a breeze moves the eye to where the swirl blows against it, and winds part further out" {
  // Half a radius from its center, the swirl blows at 150 * 0.5 * (4 / 3.25)^2 = 113.61.
  found =
    survey(Wind { breeze: Vector { x: 113.61 }, swirls: [swirl_at(500.0, 400.0, :clockwise)] })
  ([eye], [parting]) = (found.eyes, found.partings) else panic("not one of each")
  expect is_at(eye.place, 500.0, 450.0)
  expect parting.place.x.is_near(500.0, 0.1) and parting.place.y > 500.0
}

test "neighbors that spin alike draw their eyes together, and opposites push them apart" {
  left = swirl_at(350.0, 500.0, :clockwise)
  alike = survey(Wind { swirls: [left, swirl_at(650.0, 500.0, :clockwise)] })
  opposed = survey(Wind { swirls: [left, swirl_at(650.0, 500.0, :counterclockwise)] })
  expect alike.eyes.map(eye => eye.place.x.round()) == [373.0, 627.0]
  expect opposed.eyes.map(eye => eye.place.x.round()) == [333.0, 667.0]
  expect alike.partings.any(parting => is_at(parting.place, 500.0, 500.0))
}

test "a swirl that the breeze overpowers has no eye" {
  wind = Wind { breeze: Vector { x: 200.0 }, swirls: [swirl_at(500.0, 500.0, :clockwise)] }
  expect survey(wind) == Survey {}
}

test "a swirl that the breeze only just overpowers leaves a lull" {
  found = survey(Wind { breeze: Vector { x: 155.0 }, swirls: [swirl_at(500.0, 500.0, :clockwise)] })
  expect found.eyes.is_empty() and found.lulls == [Vector { x: 500.0, y: 600.0 }]
}

test "winds that meet make a parting and no eye" {
  exit = Vector.polar(each(0.0, 0.7, 1.5708, 2.5), 1.0)
  meeting = Meeting { center: Vector { x: 310.0, y: 640.0 }, exit, speed: 120.0 }
  found = survey(Wind { meeting })
  [parting] = found.partings else panic("not one parting")
  expect found.eyes.is_empty() and is_at(parting.place, 310.0, 640.0)
  expect parting.exit.along(exit).abs().is_near(1.0, 0.001)
}

test "a faint eye isn't hidden by the parting beside it" {
  wind = Wind {
    breeze: Vector { x: -12.68, y: 18.51 },
    meeting: Meeting {
      center: Vector { x: 342.5, y: 765.8 },
      exit: Vector { x: 0.6407, y: 0.7678 },
      speed: 102.15,
    },
    swirls: [
      Swirl {
        center: Vector { x: 551.7, y: 473.0 },
        radius: 134.94,
        speed: 166.3,
        spin: :clockwise,
      },
      Swirl {
        center: Vector { x: 219.6, y: 143.0 },
        radius: 70.57,
        speed: 56.82,
        spin: :clockwise,
      },
      Swirl {
        center: Vector { x: 835.7, y: 249.8 },
        radius: 77.24,
        speed: 116.16,
        spin: :counterclockwise,
      },
    ],
  }

  found = survey(wind)
  expect found.eyes.size + found.lulls.size == 2
}

test "an eye and a parting that are closer than the grid can tell are a lull" {
  swirl = Swirl { ..swirl_at(each(500.0, 507.0, 512.0), 490.0, :clockwise), radius: 55.0 }
  found = survey(Wind { breeze: Vector { x: 145.0 }, swirls: [swirl] })
  expect found.eyes.is_empty() and found.partings.is_empty() and not found.lulls.is_empty()
}

test "a small, fast eye isn't lost between the points of the grid" {
  wind = Wind {
    breeze: Vector { x: 12.27, y: -0.91 },
    meeting: Meeting {
      center: Vector { x: 495.8, y: 182.4 },
      exit: Vector { x: 0.3142, y: -0.9494 },
      speed: 115.57,
    },
    swirls: [
      Swirl {
        center: Vector { x: 604.9, y: 404.7 },
        radius: 111.54,
        speed: 176.01,
        spin: :counterclockwise,
      },
      Swirl {
        center: Vector { x: 342.6, y: 347.3 },
        radius: 59.71,
        speed: 148.45,
        spin: :clockwise,
      },
      Swirl {
        center: Vector { x: 359.2, y: 596.9 },
        radius: 76.95,
        speed: 122.37,
        spin: :counterclockwise,
      },
    ],
  }

  found = survey(wind)
  places = found.eyes.map(eye => eye.place) + found.lulls
  expect places.any(place => place.distance_to(Vector { x: 295.0, y: 335.0 }) < 10.0)
}
