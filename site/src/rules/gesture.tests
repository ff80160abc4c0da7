const pins: List<Pin> = [
  Pin { place: Vector { x: 100.0, y: 100.0 }, spin: :clockwise },
  Pin { place: Vector { x: 140.0, y: 100.0 }, spin: :clockwise },
]

fn drawn(trail: [(F64, F64)], zoom: F64 = 1.0) -> PinChange? {
  var gesture = Gesture(Vector { x: trail[0].0, y: trail[0].1 }, pins, zoom)
  for (x, y) in trail[1..] { gesture.reach(Vector { x, y }) }
  gesture.outcome(pins, :counterclockwise)
}

fn added(x: F64, y: F64, spin: Spin) -> PinChange { :add(Pin { place: Vector { x, y }, spin }) }

test "a tap on bare ground places a pin, even if the hand wobbles" {
  expect drawn([(500.0, 500.0)]) == added(500.0, 500.0, :counterclockwise)
  expect drawn([(500.0, 500.0), (515.0, 510.0)]) == added(500.0, 500.0, :counterclockwise)
}

test "a tap flips the nearest pin, from further off on a small screen" {
  expect drawn([(125.0, 100.0), (128.0, 104.0)]) == PinChange.flip(1)
  expect drawn([(100.0, 150.0)]) == added(100.0, 150.0, :counterclockwise)
  expect drawn([(100.0, 150.0)], zoom: 1.7) == PinChange.flip(0)
}

test "a pin moves as far as it's dragged, and goes if it's dragged over the fence" {
  expect drawn([(90.0, 110.0), (290.0, 410.0)]) == PinChange.move(0, Vector { x: 300.0, y: 400.0 })
  expect drawn([(90.0, 110.0), (-5.0, 110.0)]) == PinChange.remove(0)
  expect drawn([(90.0, 110.0), (-5.0, 110.0), (90.0, 110.0)]) == PinChange.move(0, pins[0].place)
}

test "a loop places a pin at its center, spinning the way that it was drawn" {
  top_right_bottom_left = [(500.0, 340.0), (560.0, 400.0), (500.0, 460.0), (440.0, 400.0)]
  expect drawn(top_right_bottom_left) == added(500.0, 400.0, :clockwise)
  expect drawn(top_right_bottom_left.reversed()) == added(500.0, 400.0, :counterclockwise)
}

test "a swipe, a bend and a scribble place nothing" {
  expect drawn([(400.0, 400.0), (600.0, 400.0)]) is none
  expect drawn([(400.0, 400.0), (500.0, 340.0), (600.0, 400.0)]) is none
  expect drawn([(400.0, 400.0), (500.0, 395.0), (600.0, 400.0), (500.0, 405.0), (400.0, 400.0)])
    is none
}
