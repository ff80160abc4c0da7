// Steps that the page's tests share. Places are in the yard's units.
import json
import test_tabs { BrowserTab, TestColor, css, open_blank_tab, wait }
import ./rules/course { Number, Round }
import ./rules/game { Game, Stage }
import ./rules/pin { Pin }
import ./rules/survey { Eye }
import ./rules/vector { Vector }
import ./rules/wind { Spin }

pub const wind_number = 5

pub fn yard_canvas() -> Text { css("#yard") }

pub fn start_game() -> BrowserTab {
  tab = open_blank_tab()
  tab.set_frame_rate(10)
  tab.visit("/?wind={wind_number}")
  tab.click("Start watching")
  tab
}

// A game in which no pin was placed, which has got to the start of a yard.
pub fn game_at(number: Number, round: Round) -> Game {
  var played = Game(number)
  for _ in 0..round {
    played.reveal()
    played.go_on()
  }

  played
}

// A game in its last yard, with two pins, which has all the buttons of its stage.
pub fn game_in(stage: Stage) -> Game {
  var played = game_at(wind_number, 7)
  for x in [200.0, 400.0] {
    _ = played.change_pins(:add(Pin { place: at(x, 500.0), spin: :clockwise }))
  }

  if stage != :guessing { played.reveal() }
  if stage == :finished { played.go_on() }
  played
}

pub fn resume(played: Game) -> BrowserTab {
  tab = open_blank_tab()
  tab.set_frame_rate(10)
  tab.store(:session, "game", json.encode(played))
  tab.visit("/?wind={played.number}")
  tab
}

pub fn saved_game(tab: BrowserTab) -> Game {
  json.try_decode<Game>(tab.stored(:session, "game") else "") else panic("no game is saved")
}

pub fn at(x: F64, y: F64) -> Vector { Vector { x, y } }

pub fn pixel(tab: BrowserTab, place: Vector) -> Vector {
  place * (tab.bounding_box(yard_canvas()).width / 1000.0)
}

pub fn point(tab: BrowserTab, place: Vector) {
  target = pixel(tab, place)
  tab.point_at(yard_canvas(), target.x, target.y)
}

// Presses at the first place, and lets go at the last.
pub fn stroke(tab: BrowserTab, places: [Vector]) {
  point(tab, places[0])
  tab.pointer_down()
  for place in places[1..] { point(tab, place) }
  tab.pointer_up()
}

pub fn tap(tab: BrowserTab, place: Vector) { stroke(tab, [place]) }

pub fn eyes_in(round: Round) -> List<Eye> { course.deal(wind_number, round).weather.eyes }

pub fn pin_eye(tab: BrowserTab, eye: Eye, off_by: Vector = Vector {}) {
  tab.click(eye.spin.label)
  tap(tab, eye.place + off_by)
}

pub fn press_main_button(tab: BrowserTab) { tab.click(css(".panel .primary")) }

// Waits out the first look, gives the answer, and waits for all of the reveal to be drawn.
pub fn answer(tab: BrowserTab) {
  wait(8s)
  press_main_button(tab)
  wait(2s)
}

pub fn rows(tab: BrowserTab) -> List<Text> { tab.texts(css(".rows li")) }

pub type Paint = nothing | coral | teal | other

// What the upper canvas has at a place.
pub fn paint_at(tab: BrowserTab, place: Vector) -> Paint {
  target = pixel(tab, place)
  paint_of(tab.color_at(yard_canvas(), target.x, target.y))
}

pub fn paint_for(spin: Spin) -> Paint {
  if spin == :clockwise { :coral } else { :teal }
}

pub fn paint_of(color: TestColor) -> Paint {
  if color.a < 20 { return :nothing }
  if color.r > 200 and color.r > color.g + 60 { return :coral }
  if color.b > 150 and color.g > color.r + 60 { :teal } else { :other }
}

// The color of the pin's head that's drawn at a place, read from beside its number.
pub fn head_at(tab: BrowserTab, place: Vector) -> Paint {
  wait(200ms)
  paint_at(tab, place + at(-9.0, 0.0))
}
