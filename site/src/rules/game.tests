import ./samples { trial_after }

const eye = Eye { place: Vector { x: 400.0, y: 400.0 }, spin: :clockwise }
const good_pin = Pin { place: eye.place, spin: :clockwise }

fn play(edit game: Game, pins: [Pin], eyes: [Eye]) {
  for each_pin in pins { _ = game.change_pins(:add(each_pin)) }
  game.mark_against(eyes)
  game.go_on()
}

test "pins are added, flipped, moved and removed, and stay in the yard" {
  var game = Game(1)
  changes: List<PinChange> = [
    :add(good_pin),
    :add(good_pin),
    :flip(1),
    :move(1, Vector { x: -50.0, y: 700.0 }),
    :remove(0),
  ]

  for change in changes { expect game.change_pins(change) }
  expect game.pins == [Pin { place: Vector { x: 30.0, y: 700.0 }, spin: :counterclockwise }]
  expect not game.change_pins(:flip(1))
}

test "a yard has five pins and three looks, and the next has them afresh" {
  var game = Game(1)
  for i in 0..6 { expect game.change_pins(:add(good_pin)) == (i < 5) }
  for i in 0..4 { expect game.take_look() == (i < 3) }
  play(edit game, [], [eye])
  expect game.round == 1 and game.pins.is_empty() and game.looks_left == 3
}

test "pins can't be changed once the wind has been seen, even after the last yard" {
  var game = Game(1)
  for _ in 1..rounds { play(edit game, [], [eye]) }
  expect game.change_pins(:add(good_pin))
  game.mark_against([eye])
  changes: List<PinChange> = [:add(good_pin), :move(0, Vector {}), :flip(0), :remove(0)]
  for stage in [Stage.revealed, :finished] {
    for change in changes { expect not game.change_pins(change) }
    expect game.stage == stage and game.pins == [good_pin] and not game.take_look()
    game.go_on()
  }
}

test "the fewest scraps are those of the last yard that was read and had a whirl" {
  var game = Game(1)
  play(edit game, [], [eye])
  expect game.fewest_scraps() is none
  play(edit game, [good_pin], [eye])
  expect game.fewest_scraps() == 240
  play(edit game, [good_pin, good_pin], [eye])
  play(edit game, [good_pin], [eye])
  play(edit game, [], [])
  expect game.fewest_scraps() == 80
  expect game.points() == 0 + 100 + 70 + 100 + 100 and game.possible_points() == 500
}

test "a game ends after eight yards, however often its buttons are pressed" {
  var game = Game(1)
  for _ in 0..rounds {
    expect game.stage == :guessing
    game.go_on()
    game.mark_against([])
    game.mark_against([])
    game.go_on()
  }

  game.mark_against([])
  expect game.stage == :finished and game.points() == 800
}

test "each yard is marked against its own eyes, and only once" {
  var game = Game(5)
  for round in 0..rounds {
    for whirl in course.deal(5, round).weather.eyes {
      expect game.change_pins(:add(Pin { place: whirl.place, spin: whirl.spin }))
    }

    expect game.reveal() and not game.reveal() and game.go_on()
  }

  expect game.cards.map(it => it.points) == [100, 200, 100, 200, 200, 300, 100, 100]
  expect game.fewest_scraps() == 12
}

test "a game reads back from JSON, unless it breaks the rules" {
  var game = Game(77)
  play(edit game, [good_pin], [eye])
  expect json.try_decode<Game>(json.encode(game)) == game
  expect json.try_decode<Game>(`{"number": 77, "round": 3}`) is none
}

test "a trial ends with its twelfth yard that has whirls, and has at most two more" (
  number: Number,
) {
  var game = Game.new_trial(number)
  while game.stage != :finished { expect game.reveal() and game.go_on() }
  expect game.cards.count(it => it.whirls > 0) == 12 and game.cards.size <= 14
  expect game.cards[game.round].whirls > 0 and not game.reveal() and not game.go_on()
}

test "wherever its calm yards fall, a trial goes by the yards with whirls" (number: Number) {
  set_time_limit(120s)
  (letters, steps, limit) = each(
    ("RRRRRRRRRRRR", "5 6 7 8 9 10 11 11 11 11 11 11", some(11)),
    ("MMMMMMMMMMMM", "5 4 3 2 1 1 1 1 1 1 1 1", none),
    ("RRRRMMMMRMRM", "5 6 7 8 9 8 7 6 5 6 5 6", some(5)),
    ("RRMRMMRMMRMR", "5 6 7 6 7 6 5 6 5 4 5 4", some(6)),
  )

  game = trial_after(letters, number: number)
  var taken = List<Text>()
  for round, marked in game.cards {
    if marked.whirls > 0 {
      taken.push("{game.step_in(round) else panic("a trial has steps")}")
    }
  }

  expect game.stage == :finished and taken.join(" ") == steps and game.limit() == limit
  expect game.fewest_scraps() is none
}
