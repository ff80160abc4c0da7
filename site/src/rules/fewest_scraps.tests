import json
import ./pin { Pin }

test "the best is set by a first yard that's read, and then only by a better one" {
  var played = Game(1)
  played.reveal()
  played.go_on()
  expect after(none, played) is none and after(400, played) == 400
  for eye in course.deal(1, 1).weather.eyes {
    expect played.change_pins(:add(Pin { place: eye.place, spin: eye.spin }))
  }

  played.reveal()
  expect after(none, played) == 240 and after(400, played) == 240 and after(30, played) == 30
}

test "only a count that some yard has is read as a best" {
  readable =
    List.filled_by(1000, i => i - 500).filter(n => json.try_decode<FewestScraps>("{n}") is not none)
  expect readable == [12, 20, 30, 50, 80, 140, 240, 400]
}
