// Steps that the page's tests share. Places are in the yard's units. A click or a stroke is made
// with the mouse, and a tap with a finger.
import json
import test_tabs { BoundingBox, BrowserTab, TestColor, css, open_blank_tab, wait }
import ./rules/course { Round }
import ./rules/game { Game }
import ./rules/samples { at, wind_number }
import ./rules/survey { Eye }
import ./rules/vector { Vector }
import ./rules/weather { Weather }
import ./rules/wind { Spin }

pub const tracks_switch = "Show what the scraps told you"

pub fn yard_canvas() -> Text { css("#yard") }
pub fn main_button() -> Text { css(".panel .primary") }

// A window's width and height, in pixels.
pub type Screen = (Int, Int)

const desktop: Screen = (1280, 800)

// Opens a tab that has this game saved, or none.
pub fn open_page(
  played: Game?,
  address: Str? = none,
  screen: Screen = desktop,
  has_touch: Bool = false,
) -> BrowserTab {
  tab = open_blank_tab()
  if has_touch { tab.add_touch_screen() }
  tab.set_frame_rate(10)
  tab.resize(screen.0, screen.1)
  load(tab, played, address: address)
  tab
}

// Saves a game in the tab, or none, and visits `address`, or else the game's link if it has one.
pub fn load(tab: BrowserTab, played: Game?, address: Str? = none) {
  link = played?.link_number().map(number => "/?wind={number}") else "/"
  load_text(tab, played.map(it => json.encode(it)), address else link)
}

// The same, for a save that's old or damaged.
pub fn load_text(tab: BrowserTab, saved: Text?, address: Str) {
  tab.store(:session, "game", saved)
  tab.visit(address)
}

// Starts the samples' course from its link, so that its first look is under way.
pub fn start_game(screen: Screen = desktop, has_touch: Bool = false) -> BrowserTab {
  tab = open_page(none, address: "/?wind={wind_number}", screen: screen, has_touch: has_touch)
  if has_touch { tab.tap("Start watching") } else { tab.click("Start watching") }
  tab
}

// Once the look is over, the pins are all that's drawn.
pub fn after_a_look() -> BrowserTab {
  tab = start_game()
  wait(8s)
  tab
}

pub fn saved_game(tab: BrowserTab) -> Game {
  json.try_decode<Game>(tab.stored(:session, "game") else "") else panic("no game is saved")
}

pub fn pixel(tab: BrowserTab, place: Vector) -> Vector {
  place * (tab.bounding_box(yard_canvas()).width / 1000.0)
}

pub fn point(tab: BrowserTab, place: Vector) {
  target = pixel(tab, place)
  tab.point_at(yard_canvas(), target.x, target.y)
}

// Presses the mouse at the first place, and lets go at the last.
pub fn stroke(tab: BrowserTab, places: [Vector]) {
  point(tab, places[0])
  tab.pointer_down()
  for place in places[1..] { point(tab, place) }
  tab.pointer_up()
}

pub fn click_yard(tab: BrowserTab, place: Vector) { stroke(tab, [place]) }

pub fn middle_of(box: BoundingBox) -> Vector {
  at(box.x + box.width / 2.0, box.y + box.height / 2.0)
}

pub fn spot_of(tab: BrowserTab, target: Str) -> Vector { middle_of(tab.bounding_box(target)) }

// A finger taps whatever has come to be at a spot, which is in pixels from the screen's top left.
pub fn tap_spot(tab: BrowserTab, spot: Vector) {
  front = css(if tab.is_visible(css("dialog")) { "dialog" } else { "html" })
  box = tab.bounding_box(front)
  tab.finger_down(front, spot.x - box.x, spot.y - box.y)
  tab.finger_up()
}

pub fn tap_yard(tab: BrowserTab, place: Vector) {
  yard = tab.bounding_box(yard_canvas())
  tap_spot(tab, at(yard.x, yard.y) + pixel(tab, place))
}

pub fn draw_half_loop(tab: BrowserTab, center: Vector) {
  places = [at(0.0, -75.0), at(75.0, 0.0), at(0.0, 75.0)].map(it => pixel(tab, center + it))
  tab.finger_down(yard_canvas(), places[0].x, places[0].y)
  for place in places[1..] { tab.finger_move(yard_canvas(), place.x, place.y) }
  tab.finger_up()
}

pub fn is_in_sight(box: BoundingBox, screen: Screen) -> Bool {
  min(box.x, box.y) >= -0.5
    and box.x + box.width <= F64(screen.0) + 0.5
    and box.y + box.height <= F64(screen.1) + 0.5
}

pub fn shows_whole_yard(tab: BrowserTab, screen: Screen) -> Bool {
  is_in_sight(tab.bounding_box(yard_canvas()), screen)
}

pub fn eyes_in(round: Round) -> List<Eye> { course.deal(wind_number, round).weather.eyes }

pub fn pin_eye(tab: BrowserTab, eye: Eye, off_by: Vector = Vector {}) {
  tab.click(eye.spin.label)
  click_yard(tab, eye.place + off_by)
}

// The yard that the tab's game or trial has reached.
pub fn weather_in(tab: BrowserTab) -> Weather {
  played = saved_game(tab)
  played.yard_in(played.round).weather
}

pub fn press_main_button(tab: BrowserTab) { tab.click(main_button()) }

// Waits out the first look, gives the answer, and waits for all of the reveal to be drawn.
pub fn answer(tab: BrowserTab) {
  wait(8s)
  press_main_button(tab)
  wait(2s)
}

pub fn rows(tab: BrowserTab) -> List<Text> { tab.texts(css(".rows li")) }

pub type Paint = nothing | coral | teal | other

// What the upper canvas has at a place.
pub fn paint_at(tab: BrowserTab, place: Vector) -> Paint {
  target = pixel(tab, place)
  paint_of(tab.color_at(yard_canvas(), target.x, target.y))
}

pub fn paint_for(spin: Spin) -> Paint {
  if spin == :clockwise { :coral } else { :teal }
}

pub fn paint_of(color: TestColor) -> Paint {
  if color.a < 20 { return :nothing }
  if color.r > 200 and color.r > color.g + 60 { return :coral }
  if color.b > 150 and color.g > color.r + 60 { :teal } else { :other }
}

// The color of the pin's head that's drawn at a place, read from beside its number.
pub fn head_at(tab: BrowserTab, place: Vector) -> Paint {
  wait(200ms)
  paint_at(tab, place + at(-9.0, 0.0))
}

pub fn scroll_to_end(tab: BrowserTab) {
  tab.scroll_by(css(".panel"), 0.0, 2000.0)
  wait(200ms)
}

// Lets the main button become ready, and the page come to rest at its end.
pub fn settle_at_end(tab: BrowserTab) {
  wait(1s)
  scroll_to_end(tab)
  wait(1s)
}

pub fn heading(tab: BrowserTab) -> Text { tab.texts(css("hgroup")).join("") }

pub fn past_trials(tab: BrowserTab) -> List<Text> { tab.texts(css(".past li")) }

pub fn read_yard(tab: BrowserTab) {
  for eye in weather_in(tab).eyes { pin_eye(tab, eye) }
  answer(tab)
}
