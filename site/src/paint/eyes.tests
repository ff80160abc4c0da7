test "from three o'clock, a clockwise eye's broad arrow points down, and the other's up" {
  (spin, downward) = each((Spin.clockwise, true), (Spin.counterclockwise, false))
  expect (broad_head(Vector { x: 10.0 }, spin)[0].y > 0.0) == downward
}
