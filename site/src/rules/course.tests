import codec
import sha256 { Sha256 }
import ./vector { Vector }

test "a number always deals the same yard, and the next number another" (round: Round) {
  expect deal(41, round) == deal(41, round)
  expect deal(41, round).weather != deal(42, round).weather
}

test "every course can be dealt, and begins and ends with something to find" (number: Number) {
  whirls = List.filled_by(rounds, round => deal(number, round).weather.eyes.size)
  expect whirls[..2] == [1, 2] and whirls[rounds - 1] > 0
}

// This goes by the scraps' tracks and the angles round the eye, and shares nothing with the check
// that's made as a yard is dealt.
test "in every yard of a course, scraps circle each whirl on three sides" (number: Number) {
  for round in 0..rounds {
    dealt = deal(number, round)
    for eye in dealt.weather.eyes {
      var quarters = Set<Int>()
      for it in dealt.scraps {
        middle = it.track.size / 2
        (here, next) = (it.track[middle] - eye.place, it.track[middle + 1] - eye.place)
        is_clockwise = (next.angle() - here.angle()).sin() > 0.0
        if 0.6 <= here.length() / 50.0 <= 2.2 and is_clockwise == (eye.spin == :clockwise) {
          quarters.add((here.angle().to_degrees() / 90.0).round().to_int_clamped().floor_mod(4))
        }
      }

      expect quarters.size >= 3
    }
  }
}

// In these yards, the rest of the wind curves against a bend's own swirl, and harder.
test "a bend is marked as curving the way that a scrap does there" {
  (number, round) = each((942, 2), (101_234, 2), (103_012, 1))
  shown = deal(number, round).weather
  for bend in shown.bends {
    (before, after) = (shown.wind.carry(bend.place, -0.01), shown.wind.carry(bend.place, 0.01))
    expect (bend.place - before).turn_to(after - bend.place) * bend.spin.sign > 0.0
  }
}

test "some courses have a yard where nothing spins, and some don't" {
  with_calm = List.filled_by(100, i => whirl_counts(i + 1)).count(counts => counts.has(0))
  expect 40 < with_calm < 80
}

// Links have been sent, so these answers were recorded from the game as it was first released. If
// one fails, old links would deal other yards. Undo the change, or give the new dealing a link of
// its own, but don't record them again.
test "a link's eyes are where they have always been" {
  eyes = List.filled_by(rounds, round => {
    deal(5, round).weather.eyes.map(eye => "{spell(eye.place)} {eye.spin.name}").join(", ")
  })

  expect eyes == [
    "236.71 727.38 clockwise",
    "263.37 406.84 counterclockwise, 589.49 748.97 counterclockwise",
    "",
    "208.32 313.74 counterclockwise, 723.61 370.63 clockwise",
    "260.66 255.16 counterclockwise, 603.90 588.38 clockwise",
    "716.73 187.31 clockwise, 168.33 654.07 clockwise, 717.18 651.13 clockwise",
    "493.99 332.97 clockwise",
    "166.37 471.29 counterclockwise",
  ]
}

test "a link deals the winds that it always has" {
  set_time_limit(120s)
  expect fingerprint(spell_weather) == "82ecdc8567b2d015"
}

test "a link deals the scraps that it always has" {
  set_time_limit(120s)
  expect fingerprint(spell_scraps) == "c8bb04b98d2f7902"
}

// It covers 200 courses from the first to the last, so that it meets winds that are seldom thrown
// away.
fn fingerprint(spell_yard: fn(Yard) -> Text) -> Text {
  var hash = Sha256()
  for number in List.filled_by(199, i => 1 + 5000 * i) + [last_number] {
    for round in 0..rounds { hash.add("{spell_yard(deal(number, round))}\n") }
  }

  codec.hex(hash.digest()[..8])
}

fn spell_weather(dealt: Yard) -> Text {
  shown = dealt.weather
  gusts = List.filled_by(25, i => {
    shown.wind.velocity_at(Vector { x: F64(i % 5), y: F64(i / 5) } * 250.0)
  })

  (
    gusts.map(spell)
      + shown.eyes.map(eye => "eye {spell(eye.place)} {eye.spin.name}")
      + shown.partings.map(parting => "parting {spell(parting.place)}")
      + shown.bends.map(bend => "bend {spell(bend.place)}")
  ).join(",")
}

fn spell_scraps(dealt: Yard) -> Text {
  dealt.scraps
    .map(it => {
      places = [0.0, 0.5, 1.0].map(progress => spell(it.place_at(progress))).join(" ")
      "{it.kind.name} {it.appears.to_fixed(4)} {it.seconds().to_fixed(4)} {places}"
    })
    .join(",")
}

// Places are rounded to a fifth of a millimeter, so that a sum may be done in another order.
fn spell(place: Vector) -> Text { "{place.x.to_fixed(2)} {place.y.to_fixed(2)}" }
