test "from three o'clock, a clockwise arrow points and turns down, and the other up" {
  (spin, downward) = each((Spin.clockwise, true), (Spin.counterclockwise, false))
  path = arrow_path(spin, 10.0, 0.0)
  expect path[0] == xy(10.0, 0.0) and (path[1].y > 0.0) == downward
  expect (arrow_path(spin, 10.0, 0.1)[0].y > 0.0) == downward
}
