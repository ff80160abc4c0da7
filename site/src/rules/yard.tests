import ./wind { Swirl, Wind }

const eye = Eye { place: Vector { x: 500.0, y: 500.0 }, spin: :clockwise }

const whirlwind = Wind {
  swirls: [Swirl { center: eye.place, radius: 100.0, speed: 150.0, spin: :clockwise }],
}

fn straw_at(x: F64, y: F64, appears: F64 = 1.0) -> Scrap {
  Scrap.through(Vector { x, y }, whirlwind, :straw, :whole, appears)
}

expect side_passed(eye, straw_at(440.0, 510.0)) == Side.left
expect side_passed(eye, straw_at(560.0, 490.0)) == Side.right
expect side_passed(eye, straw_at(510.0, 440.0)) == Side.above
expect side_passed(eye, straw_at(490.0, 560.0)) == Side.below

test "a scrap doesn't count if it's far off, on top of the eye, too late or going the wrong way" {
  expect side_passed(eye, straw_at(650.0, 500.0)) is none
  expect side_passed(eye, straw_at(510.0, 500.0)) is none
  expect side_passed(eye, straw_at(560.0, 500.0, appears: 6.9)) is none
  expect side_passed(Eye { ..eye, spin: :counterclockwise }, straw_at(560.0, 500.0)) is none
}

test "a scrap counts from 0.6 to 2.2 m of the eye" {
  counted = [0.59, 0.61, 2.19, 2.21].map(meters => {
    side_passed(eye, straw_at(500.0 + meters * ground.units_per_meter, 500.0)) is not none
  })

  expect counted == [false, true, true, false]
}

test "a scrap that goes over the fence doesn't count" {
  passing = straw_at(560.0, 500.0)
  outside = Vector { x: 1001.0, y: 500.0 }
  expect side_passed(eye, passing) == Side.right
  expect side_passed(eye, Scrap { ..passing, track: [outside] + passing.track[1..] }) is none
}

test "many scraps on one side count as one side" {
  right = [straw_at(550.0, 500.0), straw_at(570.0, 510.0), straw_at(590.0, 480.0)]
  expect sides_passed(eye, right) == 1
  expect sides_passed(eye, right + [straw_at(440.0, 500.0)]) == 2
}

// This doesn't go by sides. It asks whether any line through an eye has all the evidence behind it.
test "even the fewest scraps surround each eye" (seed: Int, whirls: WhirlCount, glimpse: Glimpse) {
  var rng = random.new(seed)
  yard = Yard(edit rng, whirls, 9, glimpse: glimpse)
  for whirl in yard.weather.eyes {
    near = yard.scraps
      .flat_map(scrap => scrap.track.map(place => place - whirl.place))
      .filter(offset => offset.length() < 120.0)
    for degrees in 0..360 by 15 {
      expect near.any(offset => offset.along(Vector.polar(F64(degrees).to_radians(), 1.0)) > 15.0)
    }
  }
}

test "every scrap is seen whole, and moves with the combined wind" (
  seed: Int,
  whirls: WhirlCount,
  glimpse: Glimpse,
) {
  var rng = random.new(seed)
  yard = Yard(edit rng, whirls, 40, glimpse: glimpse)
  for each_scrap in yard.scraps {
    expect each_scrap.is_seen_whole()
    movement = each_scrap.place_at(0.51) - each_scrap.place_at(0.49)
    velocity = movement / (0.02 * each_scrap.seconds())
    expect velocity.distance_to(yard.weather.wind.velocity_at(each_scrap.place_at(0.5))) < 5.0
  }
}

test "scraps are hardly thicker round eyes than round decoys" {
  var rng = random.new(7), by_eyes = List<Int>(), by_decoys = List<Int>()
  for _ in 0..100 {
    yard = Yard(edit rng, 2, 28)
    by_eyes.append(yard.weather.eyes.map(whirl => crowd_round(whirl.place, yard)))
    by_decoys.append(yard.weather.decoys().map(decoy => crowd_round(decoy, yard)))
  }

  expect mean(by_eyes).is_near(mean(by_decoys), 0.5)
}

fn crowd_round(place: Vector, yard: Yard) -> Int {
  yard.scraps.count(it => it.place_at(0.5).distance_to(place) < 110.0)
}

fn mean(counts: [Int]) -> F64 { F64(counts.sum()) / F64(counts.size) }
