const breeze = Wind { breeze: Vector { x: 100.0 } }

fn straw_through(x: F64, appears: F64) -> Scrap {
  Scrap.through(Vector { x, y: 300.0 }, breeze, :straw, :whole, appears)
}

test "a straw moves with the wind for just over a second" {
  straw = straw_through(500.0, 2.0)
  places = [2.0, 2.12, 2.55, 3.1].map(seconds => straw.place_at(straw.progress(seconds)).x.round())
  expect places == [445.0, 457.0, 500.0, 555.0]
  expect straw.progress(1.99) < 0.0 and straw.progress(3.11) > 1.0
}

expect Kind.all.all(kind => kind.seconds(:whole) <= 1.5)

test "dust, straw and the hat show for their share of the time, to the nearest tenth" {
  times = Glimpse.all.map(glimpse => Kind.all.map(it => it.seconds(glimpse).to_fixed(2)).join(" "))
  expect times == ["0.90 1.10 1.50", "0.70 0.80 1.10", "0.50 0.60 0.80", "0.30 0.40 0.50"]
}

test "a straw that shows for less time moves as fast, and so has a shorter track" {
  straw = Scrap.through(Vector { x: 500.0, y: 300.0 }, breeze, :straw, :third, 2.0)
  places = [2.0, 2.12, 2.2, 2.4].map(seconds => straw.place_at(straw.progress(seconds)).x.round())
  expect places == [480.0, 492.0, 500.0, 520.0]
  expect straw.progress(1.99) < 0.0 and straw.progress(2.41) > 1.0
}

expect straw_through(500.0, 5.8).is_seen_whole()
expect not straw_through(500.0, 6.0).is_seen_whole()
expect not straw_through(960.0, 2.0).is_seen_whole()
