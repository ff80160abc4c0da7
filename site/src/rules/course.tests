test "a number always deals the same yard, and the next number another" (round: Round) {
  expect deal(41, round) == deal(41, round)
  expect deal(41, round).weather != deal(42, round).weather
}

test "every course can be dealt, and begins and ends with something to find" (number: Number) {
  whirls = List.filled_by(rounds, round => deal(number, round).weather.eyes.size)
  expect whirls[..2] == [1, 2] and whirls[rounds - 1] > 0
}

test "some courses have a yard where nothing spins, and some don't" {
  with_calm = List.filled_by(100, i => whirl_counts(i + 1)).count(counts => counts.has(0))
  expect 40 < with_calm < 80
}
