import ./samples { game_in, trial_after }

test "the last ten trials are kept, and the best however old" {
  var history = History()
  history.add(trial_after("RRRRRMRMMMMM", number: 1))
  expect history.best == 9
  for number in 2..=11 { history.add(trial_after("RRMRMMRMMRMR", number: number)) }
  expect history.recent == List.filled_by(10, i => Outcome { number: i + 2, limit: 6 })
  expect history.best == 9 and json.try_decode<History>(json.encode(history)) == history
}

test "a trial is recorded once, even with no limit, and nothing else is" {
  var history = History()
  history.add(game_in(:finished))
  history.add(trial_after("RRRRRRRRRRR"))
  expect history == History()
  for _ in 0..2 { history.add(trial_after("MMMMMMMMMMMM", number: 3)) }
  expect history.recent == [Outcome { number: 3, limit: none }] and history.best is none
}

test "a damaged history isn't read" {
  outcome = `{"number": 1, "limit": 6}`
  text = `{"recent": [` + outcome + `], "best": 6}`
  expect json.try_decode<History>(text) is not none
  damaged = [
    text.replace("6", "12"),
    text.replace("6", "0"),
    text.replace(`"best": 6`, `"best": 5`),
    text.replace(`"best": 6`, `"best": 7`),
    text.replace(`"best": 6`, `"best": null`),
    text.replace(outcome, List.filled(11, outcome).join(",")),
    text.replace(outcome, ""),
    text[..20],
  ]

  for each_text in damaged { expect json.try_decode<History>(each_text) is none }
}
