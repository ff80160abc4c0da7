import json
import ./pin { Pin }
import ./survey { Eye }
import ./vector { Vector }

test "the record is set by a first yard that's read, and then only by a better one" {
  eye = Eye { place: Vector { x: 400.0, y: 400.0 }, spin: :clockwise }
  var played = Game(1)
  played.reveal([eye])
  played.go_on()
  expect after(none, played) is none and after(400, played) == 400
  expect played.change_pins(:add(Pin { place: eye.place, spin: eye.spin }))
  played.reveal([eye])
  expect after(none, played) == 240 and after(400, played) == 240 and after(30, played) == 30
}

test "only a count that some yard has is read as a record" {
  readable =
    List.filled_by(1000, i => i - 500).filter(n => json.try_decode<Record>("{n}") is not none)
  expect readable == [12, 20, 30, 50, 80, 140, 240, 400]
}
