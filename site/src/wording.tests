import ./rules/pin { Pin }
import ./rules/samples { pin_at }
import ./rules/survey { Eye, Parting }
import ./rules/vector { Vector }
import ./rules/weather { Bend }
import ./rules/wind { Spin, Wind }

const shown = Weather {
  wind: Wind {},
  eyes: [
    Eye { place: Vector { x: 100.0 }, spin: :clockwise },
    Eye { place: Vector { x: 400.0 }, spin: :clockwise },
  ],
  partings: [Parting { place: Vector { x: 600.0 }, exit: Vector { x: 1.0 } }],
  bends: [Bend { place: Vector { x: 750.0 }, heading: Vector { x: 1.0 }, spin: :clockwise }],
}

fn pins_at(xs: [F64], spin: Spin = :clockwise) -> List<Pin> { xs.map(x => pin_at(x, spin: spin)) }

test "the verdict fits the card" {
  answers: List<List<F64>> = [[100.0, 400.0], [100.0, 450.0], [], [100.0], [100.0, 400.0, 900.0]]
  expect answers.map(xs => "{verdict(card.mark(pins_at(xs), shown.eyes))}") == [
    "Dead center",
    "You read the wind",
    "The wind kept its secret",
    "You found part of it",
    "A pin too many",
  ]
  backward = pins_at([100.0, 400.0], spin: :counterclockwise)
  expect verdict(card.mark(backward, shown.eyes)) == "Right place, wrong spin"
  expect verdict(card.mark([], [])) == "Right, nothing spins"
  expect verdict(card.mark(backward, [])) == "Nothing was spinning"
}

test "each stray is told what fooled it" {
  marked = card.mark(pins_at([465.0, 490.0, 660.0, 690.0, 900.0]), shown.eyes)
  expect marked.marks.map(mark => fate(mark, shown).1) == [
    "1.3 m from the eye",
    "Another pin has that whirl",
    "Winds meet and part here",
    "The wind only bends here",
    "No eye within 2 m",
  ]
}

test "a hit is told its whirl, its distance, and whether its spin was wrong" {
  marked = card.mark(pins_at([500.0]) + pins_at([102.0], spin: :counterclockwise), shown.eyes)
  fates = marked.marks.map(mark => fate(mark, shown)).map(((title, reason)) => "{title}: {reason}")
  expect fates == ["Whirl B: 2.0 m from the eye", "Whirl A: 0.0 m from the eye, wrong spin"]
}

expect [signed(72), signed(0), signed(-30), number(1250)] == ["+72", "0", "−30", "1,250"]
