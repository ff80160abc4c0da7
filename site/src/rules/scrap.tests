const breeze = Wind { breeze: Vector { x: 100.0 } }

fn straw_through(x: F64, appears: F64) -> Scrap {
  Scrap.through(Vector { x, y: 300.0 }, breeze, :straw, appears)
}

test "a straw moves with the wind for just over a second" {
  straw = straw_through(500.0, 2.0)
  places = [2.0, 2.12, 2.55, 3.1].map(seconds => straw.place_at(straw.progress(seconds)).x.round())
  expect places == [445.0, 457.0, 500.0, 555.0]
  expect straw.progress(1.99) < 0.0 and straw.progress(3.11) > 1.0
}

expect Kind.all.all(kind => kind.seconds() <= 1.5)

expect straw_through(500.0, 5.8).is_seen_whole()
expect not straw_through(500.0, 6.0).is_seen_whole()
expect not straw_through(960.0, 2.0).is_seen_whole()
