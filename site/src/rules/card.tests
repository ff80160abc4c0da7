import ./course { Number, Round }
import ./samples { pin_at }
import ./vector { Vector }
import ./wind { Spin }

const two_eyes: List<Eye> = [
  Eye { place: Vector { x: 200.0 }, spin: :clockwise },
  Eye { place: Vector { x: 600.0 }, spin: :counterclockwise },
]

test "each pin is marked, and the marks add up" {
  card = mark([pin_at(660.0), pin_at(400.0), pin_at(210.0)], two_eyes)
  expect card.marks.map(it => it.hit) == [
    some(Hit { whirl: 1, decimeters: 12, is_spin_right: false }),
    none,
    some(Hit { whirl: 0, decimeters: 2, is_spin_right: true }),
  ]
  expect card.marks.map(it => it.points) == [18, -30, 100]
  expect card.points == 88 and card.possible_points() == 200
}

test "a yard is read only with every whirl, every spin and no strays" {
  (left, right) = (pin_at(290.0), pin_at(600.0, spin: :counterclockwise))
  expect mark([left, right], two_eyes).is_read()
  expect not mark([left], two_eyes).is_read()
  expect not mark([left, left], two_eyes).is_read()
  expect not mark([left, pin_at(600.0)], two_eyes).is_read()
  expect not mark([left, right, pin_at(900.0)], two_eyes).is_read()
}

test "no pins is the right answer only where nothing spins" {
  expect mark([], []).points == 100 and mark([], []).is_read()
  expect mark([pin_at(0.0)], []).points == -30 and not mark([pin_at(0.0)], []).is_read()
  expect mark([], two_eyes).points == 0 and not mark([], two_eyes).is_read()
}

type Spot = Int where 0 <= it <= 20

test "no heap of pins beats a perfect answer" (spots: [(Spot, Spin); 5], count: Spot) {
  pins = spots[..min(count, 5)].map(((spot, spin)) => pin_at(F64(spot) * 40.0, spin: spin))
  card = mark(pins, two_eyes)
  expect card.points == card.marks.sum(it => it.points)
  expect card.points <= 200 - 30 * max(pins.size - 2, 0)
}

type Degrees = Int where 0 <= it < 360

// The pairing is for the best total, so in principle it could prefer one that has a wrong spin.
test "a dealt yard is read by pins at the very edge of their reach" (
  number: Number,
  round: Round,
  angles: [Degrees; 3],
) {
  eyes = course.deal(number, round).weather.eyes
  pins = List.filled_by(eyes.size, i => {
    Pin {
      place: eyes[i].place + Vector.polar(F64(angles[i]).to_radians(), 100.0),
      spin: eyes[i].spin,
    }
  })

  expect mark(pins.reversed(), eyes).is_read()
}
