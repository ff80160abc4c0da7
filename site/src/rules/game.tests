const eye = Eye { place: Vector { x: 400.0, y: 400.0 }, spin: :clockwise }
const good_pin = Pin { place: eye.place, spin: :clockwise }

fn play(edit game: Game, pins: [Pin], eyes: [Eye]) {
  for each_pin in pins { _ = game.change_pins(:add(each_pin)) }
  game.mark_against(eyes)
  game.go_on()
}

test "pins are added, flipped, moved and removed, and stay in the yard" {
  var game = Game(1)
  changes: List<PinChange> = [
    :add(good_pin),
    :add(good_pin),
    :flip(1),
    :move(1, Vector { x: -50.0, y: 700.0 }),
    :remove(0),
  ]

  for change in changes { expect game.change_pins(change) }
  expect game.pins == [Pin { place: Vector { x: 30.0, y: 700.0 }, spin: :counterclockwise }]
  expect not game.change_pins(:flip(1))
}

test "a yard has five pins and three looks, and the next has them afresh" {
  var game = Game(1)
  for i in 0..6 { expect game.change_pins(:add(good_pin)) == (i < 5) }
  for i in 0..4 { expect game.take_look() == (i < 3) }
  play(edit game, [], [eye])
  expect game.round == 1 and game.pins.is_empty() and game.looks_left == 3
}

test "pins can't be changed once the wind has been seen, even after the last yard" {
  var game = Game(1)
  for _ in 1..rounds { play(edit game, [], [eye]) }
  expect game.change_pins(:add(good_pin))
  game.mark_against([eye])
  changes: List<PinChange> = [:add(good_pin), :move(0, Vector {}), :flip(0), :remove(0)]
  for stage in [Stage.revealed, :finished] {
    for change in changes { expect not game.change_pins(change) }
    expect game.stage == stage and game.pins == [good_pin] and not game.take_look()
    game.go_on()
  }
}

test "the fewest scraps are those of the last yard that was read and had a whirl" {
  var game = Game(1)
  play(edit game, [], [eye])
  expect game.fewest_scraps() is none
  play(edit game, [good_pin], [eye])
  expect game.fewest_scraps() == 240
  play(edit game, [good_pin, good_pin], [eye])
  play(edit game, [good_pin], [eye])
  play(edit game, [], [])
  expect game.fewest_scraps() == 80
  expect game.points() == 0 + 100 + 70 + 100 + 100 and game.possible_points() == 500
}

test "a game ends after eight yards, however often its buttons are pressed" {
  var game = Game(1)
  for _ in 0..rounds {
    expect game.stage == :guessing
    game.go_on()
    game.mark_against([])
    game.mark_against([])
    game.go_on()
  }

  game.mark_against([])
  expect game.stage == :finished and game.points() == 800
}

test "each yard is marked against its own eyes, and only once" {
  var game = Game(5)
  for round in 0..rounds {
    for whirl in course.deal(5, round).weather.eyes {
      expect game.change_pins(:add(Pin { place: whirl.place, spin: whirl.spin }))
    }

    expect game.reveal() and not game.reveal() and game.go_on()
  }

  expect game.cards.map(it => it.points) == [100, 200, 100, 200, 200, 300, 100, 100]
  expect game.fewest_scraps() == 12
}

test "a game reads back from JSON, unless it breaks the rules" {
  var game = Game(77)
  play(edit game, [good_pin], [eye])
  expect json.try_decode<Game>(json.encode(game)) == game
  expect json.try_decode<Game>(`{"number": 77, "round": 3}`) is none
}
