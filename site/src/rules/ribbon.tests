import ./samples { weather_for }

test "ribbons run with the wind, at its speed" {
  shown = weather_for(each(0..6), each(0, 1, 2, 3))
  for ribbon in weave(shown) {
    for i in 1..ribbon.stitches.size - 1 {
      (from, to) = (ribbon.stitches[i - 1], ribbon.stitches[i])
      velocity = (to.place - from.place) / (to.seconds - from.seconds)
      expect velocity.distance_to(shown.wind.velocity_at((from.place + to.place) / 2.0)) < 1.0
    }
  }
}

test "each eye is ringed by a loop of its own spin, and nothing loops in a yard without one" {
  shown = weather_for(each(0..10), each(0, 1, 2, 3))
  ribbons = weave(shown)
  expect ribbons.any(ribbon => ribbon.spin is not none) == not shown.eyes.is_empty()
  for eye in shown.eyes {
    expect ribbons.any(ribbon => {
      ribbon.spin == eye.spin and ribbon.stitches.all(it => it.place.distance_to(eye.place) < 130.0)
    })
  }
}

test "ribbons are long, and leave no part of the yard bare" {
  ribbons = weave(weather_for(each(0..6), each(0, 1, 2, 3)))
  places = ribbons.flat_map(ribbon => ribbon.stitches.map(it => it.place))
  expect F64(places.size) * stitch_length / F64(ribbons.size) > 500.0
  for x in 50..1000 by 100 {
    for y in 50..1000 by 100 {
      expect places.any(place => place.distance_to(Vector { x: F64(x), y: F64(y) }) < 60.0)
    }
  }
}

test "a rider goes along a ribbon and starts over" {
  ribbon = through(Vector { x: 500.0, y: 300.0 }, Wind { breeze: Vector { x: 100.0 } })
  start = ribbon.place_after(0.0)
  expect start.x < 0.0 and ribbon.place_after(2.5).x.is_near(start.x + 250.0, 0.01)
  expect ribbon.place_after(ribbon.seconds() + 1.0).x.is_near(start.x + 100.0, 0.01)
}
