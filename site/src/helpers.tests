// Steps that the page's tests share. Places are in the yard's units.
import json
import test_tabs { BrowserTab, TestColor, css, open_blank_tab, wait }
import ./rules/course { Number, Round }
import ./rules/game { Game, Stage }
import ./rules/pin { Pin }
import ./rules/survey { Eye }
import ./rules/vector { Vector }
import ./rules/weather { Weather }
import ./rules/wind { Spin }

pub const wind_number = 5

pub fn yard_canvas() -> Text { css("#yard") }

pub fn start_game() -> BrowserTab {
  tab = open_blank_tab()
  tab.set_frame_rate(10)
  tab.visit("/?wind={wind_number}")
  tab.click("Start watching")
  tab
}

// Once the look is over, the pins are all that's drawn.
pub fn after_a_look() -> BrowserTab {
  tab = start_game()
  wait(8s)
  tab
}

// A game in which no pin was placed, which has got to the start of a yard.
pub fn game_at(number: Number, round: Round) -> Game {
  var played = Game(number)
  for _ in 0..round {
    played.reveal()
    played.go_on()
  }

  played
}

// A game in its last yard, with two pins, which has all the buttons of its stage.
pub fn game_in(stage: Stage) -> Game {
  var played = game_at(wind_number, 7)
  for x in [200.0, 400.0] {
    _ = played.change_pins(:add(Pin { place: at(x, 500.0), spin: :clockwise }))
  }

  if stage != :guessing { played.reveal() }
  if stage == :finished { played.go_on() }
  played
}

// It has 12 yards with whirls, and a calm one that's the tenth of all.
pub const trial_number = 21

pub fn pin_every_eye(edit played: Game) {
  for eye in played.yard_in(played.round).weather.eyes {
    expect played.change_pins(:add(Pin { place: eye.place, spin: eye.spin }))
  }
}

// A trial that has gone on from a yard with whirls for each letter, which is R if it was read and M
// if no pin was placed. Any calm yard among them was read.
pub fn trial_after(letters: Str, number: Number = trial_number) -> Game {
  var played = Game.new_trial(number)
  play_on(edit played, letters)
  played
}

pub fn play_on(edit played: Game, letters: Str) {
  for letter in letters.chars {
    while played.yard_in(played.round).weather.eyes.is_empty() {
      played.reveal()
      played.go_on()
    }

    if letter == 'R' { pin_every_eye(edit played) }
    played.reveal()
    played.go_on()
  }
}

pub fn resume(played: Game) -> BrowserTab {
  tab = open_blank_tab()
  tab.set_frame_rate(10)
  tab.store(:session, "game", json.encode(played))
  tab.visit(if played.is_trial() { "/" } else { "/?wind={played.number}" })
  tab
}

pub fn saved_game(tab: BrowserTab) -> Game {
  json.try_decode<Game>(tab.stored(:session, "game") else "") else panic("no game is saved")
}

pub fn at(x: F64, y: F64) -> Vector { Vector { x, y } }

pub fn meters(x: F64, y: F64) -> Vector { at(x, y) * 50.0 }

pub fn pixel(tab: BrowserTab, place: Vector) -> Vector {
  place * (tab.bounding_box(yard_canvas()).width / 1000.0)
}

pub fn point(tab: BrowserTab, place: Vector) {
  target = pixel(tab, place)
  tab.point_at(yard_canvas(), target.x, target.y)
}

// Presses at the first place, and lets go at the last.
pub fn stroke(tab: BrowserTab, places: [Vector]) {
  point(tab, places[0])
  tab.pointer_down()
  for place in places[1..] { point(tab, place) }
  tab.pointer_up()
}

pub fn tap(tab: BrowserTab, place: Vector) { stroke(tab, [place]) }

pub fn eyes_in(round: Round) -> List<Eye> { course.deal(wind_number, round).weather.eyes }

pub fn pin_eye(tab: BrowserTab, eye: Eye, off_by: Vector = Vector {}) {
  tab.click(eye.spin.label)
  tap(tab, eye.place + off_by)
}

// The yard that the tab's game or trial has reached.
pub fn weather_in(tab: BrowserTab) -> Weather {
  played = saved_game(tab)
  played.yard_in(played.round).weather
}

pub fn press_main_button(tab: BrowserTab) { tab.click(css(".panel .primary")) }

// Waits out the first look, gives the answer, and waits for all of the reveal to be drawn.
pub fn answer(tab: BrowserTab) {
  wait(8s)
  press_main_button(tab)
  wait(2s)
}

pub fn rows(tab: BrowserTab) -> List<Text> { tab.texts(css(".rows li")) }

pub type Paint = nothing | coral | teal | other

// What the upper canvas has at a place.
pub fn paint_at(tab: BrowserTab, place: Vector) -> Paint {
  target = pixel(tab, place)
  paint_of(tab.color_at(yard_canvas(), target.x, target.y))
}

pub fn paint_for(spin: Spin) -> Paint {
  if spin == :clockwise { :coral } else { :teal }
}

pub fn paint_of(color: TestColor) -> Paint {
  if color.a < 20 { return :nothing }
  if color.r > 200 and color.r > color.g + 60 { return :coral }
  if color.b > 150 and color.g > color.r + 60 { :teal } else { :other }
}

// The color of the pin's head that's drawn at a place, read from beside its number.
pub fn head_at(tab: BrowserTab, place: Vector) -> Paint {
  wait(200ms)
  paint_at(tab, place + at(-9.0, 0.0))
}

// The release before trials wrote this, in the fourth yard of a game.
pub const old_save = `{"number":5,"round":3,"stage":"guessing","looks_left":2,"pins":[{"place":{"x":208,"y":314},"spin":"counterclockwise"}],"cards":[{"whirls":1,"marks":[{"pin":{"place":{"x":237,"y":727},"spin":"clockwise"},"hit":{"whirl":0,"decimeters":0,"is_spin_right":true},"points":100}],"points":100},{"whirls":2,"marks":[{"pin":{"place":{"x":263,"y":407},"spin":"counterclockwise"},"hit":{"whirl":0,"decimeters":0,"is_spin_right":true},"points":100},{"pin":{"place":{"x":589,"y":749},"spin":"counterclockwise"},"hit":{"whirl":1,"decimeters":0,"is_spin_right":true},"points":100}],"points":200},{"whirls":0,"marks":[],"points":100}]}`
