import ./pin { Pin }
import ./survey { Eye }
import ./vector { Vector }

const eye = Eye { place: Vector { x: 400.0, y: 400.0 }, spin: :clockwise }

// R and M are a yard with whirls that's read or misread, and r and m are a calm one.
fn card_for(letter: Char) -> Card {
  pins: List<Pin> = if letter is 'R' | 'm' {
    [Pin { place: eye.place, spin: eye.spin }]
  } else {
    []
  }

  card.mark(pins, if letter is 'R' | 'M' { [eye][..] } else { [] })
}

// The step of each yard, and then the limit.
fn outcome(letters: Str) -> Text {
  var steps: List<Step> = [first_step], cards = List<Card>()
  for letter in letters.chars {
    steps.push(step_after(steps[cards.size], card_for(letter)))
    cards.push(card_for(letter))
  }

  found = limit(steps, cards).map(step => "{step}") else "none"
  "{steps[..cards.size].map(step => "{step}").join(" ")}: {found}"
}

test outcome {
  "RRRRRRRRRRRR"   => "5 6 7 8 9 10 11 11 11 11 11 11: 11"
  "MMMMMMMMMMMM"   => "5 4 3 2 1 1 1 1 1 1 1 1: none"
  "RRRRMMMMRMRM"   => "5 6 7 8 9 8 7 6 5 6 5 6: 5"
  "RRMRMMRMMRMR"   => "5 6 7 6 7 6 5 6 5 4 5 4: 6"
  "RRMRMMRMRmMRM"  => "5 6 7 6 7 6 5 6 5 6 5 4 5: 5"
  "RRMRMMRMRrMMRM" => "5 6 7 6 7 6 5 6 5 6 6 5 4 5: 5"
  "MMMMMMMMMMMR"   => "5 4 3 2 1 1 1 1 1 1 1 1: none"
  "rrRMMMMMMMMMMM" => "5 5 5 6 5 4 3 2 1 1 1 1 1 1: none"
  "RRRRRRRmmMMMMM" => "5 6 7 8 9 10 11 11 10 9 8 7 6 5: none"
  ""               => ": none"
}

test "each step has its scraps, which show for their time" {
  shown = List.filled_by(last_step, i => {
    scraps = deal(1, 0, i + 1).scraps
    times = scrap.Kind.all.filter_map(kind => scraps.first_where(it => it.kind == kind)?.seconds())
    "{scraps.size}: {times.map(it => it.to_fixed(1)).join(" ")}"
  })

  expect shown[..8] == [400, 240, 140, 80, 50, 30, 20, 12].map(count => "{count}: 0.9 1.1 1.5")
  expect shown[8..] == ["12: 0.7 0.8 1.1", "12: 0.5 0.6 0.8", "12: 0.3 0.4 0.5"]
}

// This goes by the scraps' tracks and the angles round the eye, and shares nothing with the check
// that's made as a yard is dealt.
test "at every step, scraps circle each whirl on three sides while they show" (number: Number) {
  for step in 1..=last_step {
    dealt = deal(number, step, step)
    for whirl in dealt.weather.eyes {
      var quarters = Set<Int>()
      for it in dealt.scraps {
        expect it.progress(0.0) <= 0.0 and it.progress(7.0) >= 1.0
        (here, next) = (it.place_at(0.5) - whirl.place, it.place_at(0.6) - whirl.place)
        is_clockwise = (next.angle() - here.angle()).sin() > 0.0
        if 0.6 <= here.length() / 50.0 <= 2.2 and is_clockwise == (whirl.spin == :clockwise) {
          quarters.add((here.angle().to_degrees() / 90.0).round().to_int_clamped().floor_mod(4))
        }
      }

      expect quarters.size >= 3
    }
  }
}

test "none, one or two yards are calm, anywhere before the twelfth that has whirls" {
  plans = List.filled_by(600, i => calm_rounds(i + 1))
  for count in 0..=2 {
    expect 160 < plans.count(it => Set.of(it).size == count) < 240
  }

  for round in 0..=12 { expect plans.any(it => it.has(round)) }
  for plan in plans { expect plan.all(round => round < 11 + plan.size) }
}

test "yards have one, two and three whirls about as often" {
  whirls = List.filled_by(330, i => deal(1 + i / 11, i % 11, 8).weather.eyes.size)
  for count in 1..=3 { expect 75 < whirls.count(it => it == count) < 125 }
}

test "each yard has a fresh wind, which the course of that number doesn't have" (number: Number) {
  winds = List.filled_by(14, round => deal(number, round, 8).weather.wind)
    + List.filled_by(course.rounds, round => course.deal(number, round).weather.wind)
  for wind in winds { expect winds.count(other => other == wind) == 1 }
}
