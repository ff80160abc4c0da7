// Steps that the page's tests share. Places are in the yard's units.
import json
import test_tabs { BrowserTab, TestColor, css, open_blank_tab, wait }
import ./rules/course { Round }
import ./rules/game { Game }
import ./rules/samples { at, wind_number }
import ./rules/survey { Eye }
import ./rules/vector { Vector }
import ./rules/weather { Weather }
import ./rules/wind { Spin }

pub fn yard_canvas() -> Text { css("#yard") }

pub fn start_game() -> BrowserTab {
  tab = open_blank_tab()
  tab.set_frame_rate(10)
  tab.visit("/?wind={wind_number}")
  tab.click("Start watching")
  tab
}

// Once the look is over, the pins are all that's drawn.
pub fn after_a_look() -> BrowserTab {
  tab = start_game()
  wait(8s)
  tab
}

pub fn resume(played: Game) -> BrowserTab {
  tab = open_blank_tab()
  tab.set_frame_rate(10)
  tab.store(:session, "game", json.encode(played))
  tab.visit(if played.is_trial() { "/" } else { "/?wind={played.number}" })
  tab
}

pub fn saved_game(tab: BrowserTab) -> Game {
  json.try_decode<Game>(tab.stored(:session, "game") else "") else panic("no game is saved")
}

pub fn pixel(tab: BrowserTab, place: Vector) -> Vector {
  place * (tab.bounding_box(yard_canvas()).width / 1000.0)
}

pub fn point(tab: BrowserTab, place: Vector) {
  target = pixel(tab, place)
  tab.point_at(yard_canvas(), target.x, target.y)
}

// Presses at the first place, and lets go at the last.
pub fn stroke(tab: BrowserTab, places: [Vector]) {
  point(tab, places[0])
  tab.pointer_down()
  for place in places[1..] { point(tab, place) }
  tab.pointer_up()
}

pub fn tap(tab: BrowserTab, place: Vector) { stroke(tab, [place]) }

pub fn eyes_in(round: Round) -> List<Eye> { course.deal(wind_number, round).weather.eyes }

pub fn pin_eye(tab: BrowserTab, eye: Eye, off_by: Vector = Vector {}) {
  tab.click(eye.spin.label)
  tap(tab, eye.place + off_by)
}

// The yard that the tab's game or trial has reached.
pub fn weather_in(tab: BrowserTab) -> Weather {
  played = saved_game(tab)
  played.yard_in(played.round).weather
}

pub fn press_main_button(tab: BrowserTab) { tab.click(css(".panel .primary")) }

// Waits out the first look, gives the answer, and waits for all of the reveal to be drawn.
pub fn answer(tab: BrowserTab) {
  wait(8s)
  press_main_button(tab)
  wait(2s)
}

pub fn rows(tab: BrowserTab) -> List<Text> { tab.texts(css(".rows li")) }

pub type Paint = nothing | coral | teal | other

// What the upper canvas has at a place.
pub fn paint_at(tab: BrowserTab, place: Vector) -> Paint {
  target = pixel(tab, place)
  paint_of(tab.color_at(yard_canvas(), target.x, target.y))
}

pub fn paint_for(spin: Spin) -> Paint {
  if spin == :clockwise { :coral } else { :teal }
}

pub fn paint_of(color: TestColor) -> Paint {
  if color.a < 20 { return :nothing }
  if color.r > 200 and color.r > color.g + 60 { return :coral }
  if color.b > 150 and color.g > color.r + 60 { :teal } else { :other }
}

// The color of the pin's head that's drawn at a place, read from beside its number.
pub fn head_at(tab: BrowserTab, place: Vector) -> Paint {
  wait(200ms)
  paint_at(tab, place + at(-9.0, 0.0))
}
