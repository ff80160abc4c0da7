// Pins, winds, games and trials that many tests start from. Places are in the yard's units.
import random
import ./course { Number, Round }
import ./game { Game, Stage }
import ./pin { Pin }
import ./vector { Vector }
import ./weather { Weather, WhirlCount }
import ./wind { Spin }

pub fn at(x: F64, y: F64) -> Vector { Vector { x, y } }

pub fn meters(x: F64, y: F64) -> Vector { at(x, y) * 50.0 }

pub fn pin_at(x: F64, y: F64 = 0.0, spin: Spin = :clockwise) -> Pin {
  Pin { place: at(x, y), spin }
}

pub fn weather_for(seed: Int, whirls: WhirlCount) -> Weather {
  var rng = random.new(seed)
  weather.brew(edit rng, whirls)
}

pub const wind_number = 5

// A game in which no pin was placed, which has got to the start of a yard.
pub fn game_at(number: Number, round: Round) -> Game {
  var played = Game(number)
  for _ in 0..round {
    played.reveal()
    played.go_on()
  }

  played
}

// The samples' course, played to its end with no pins.
pub fn game_at_end() -> Game {
  var played = game_at(wind_number, 7)
  played.reveal()
  played.go_on()
  played
}

// A game in its last yard, with two pins, which has all the buttons of its stage.
pub fn game_in(stage: Stage) -> Game {
  var played = game_at(wind_number, 7)
  for x in [200.0, 400.0] { _ = played.change_pins(:add(pin_at(x, y: 500.0))) }

  if stage != :guessing { played.reveal() }
  if stage == :finished { played.go_on() }
  played
}

// It has 12 yards with whirls, and a calm one that's the tenth of all.
pub const trial_number = 21

pub fn pin_every_eye(edit played: Game) {
  for eye in played.yard_in(played.round).weather.eyes {
    expect played.change_pins(:add(Pin { place: eye.place, spin: eye.spin }))
  }
}

// A trial that has gone on from a yard with whirls for each letter, which is R if it was read and M
// if no pin was placed. Any calm yard among them was read.
pub fn trial_after(letters: Str, number: Number = trial_number) -> Game {
  var played = Game.new_trial(number)
  play_on(edit played, letters)
  played
}

pub fn play_on(edit played: Game, letters: Str) {
  for letter in letters.chars {
    pass_calm_yards(edit played)
    if letter == 'R' { pin_every_eye(edit played) }
    played.reveal()
    played.go_on()
  }
}

fn pass_calm_yards(edit played: Game) {
  while played.yard_in(played.round).weather.eyes.is_empty() {
    played.reveal()
    played.go_on()
  }
}

// Such a trial with eleven letters, once it has passed any calm yards before its last.
pub fn at_last_yard(letters: Str, number: Int) -> Game {
  var played = trial_after(letters, number: number)
  pass_calm_yards(edit played)
  played
}

// The release before trials wrote this, in the fourth yard of a game.
pub const old_save = `{"number":5,"round":3,"stage":"guessing","looks_left":2,"pins":[{"place":{"x":208,"y":314},"spin":"counterclockwise"}],"cards":[{"whirls":1,"marks":[{"pin":{"place":{"x":237,"y":727},"spin":"clockwise"},"hit":{"whirl":0,"decimeters":0,"is_spin_right":true},"points":100}],"points":100},{"whirls":2,"marks":[{"pin":{"place":{"x":263,"y":407},"spin":"counterclockwise"},"hit":{"whirl":0,"decimeters":0,"is_spin_right":true},"points":100},{"pin":{"place":{"x":589,"y":749},"spin":"counterclockwise"},"hit":{"whirl":1,"decimeters":0,"is_spin_right":true},"points":100}],"points":200},{"whirls":0,"marks":[],"points":100}]}`

pub const five_places: List<Vector> = [
  meters(3.0, 3.0), meters(8.0, 3.0), meters(13.0, 3.0), meters(17.0, 6.0), meters(17.0, 12.0),
]

// The first yard once its first look is over, with this many pins.
pub fn after_first_look(pins: Int) -> Game {
  var played = Game(wind_number)
  expect played.take_look()
  for place in five_places[..pins] {
    expect played.change_pins(:add(Pin { place, spin: :clockwise }))
  }

  played
}
