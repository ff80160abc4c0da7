// These tap places on a phone's screen, as a finger does, whatever has come to be there.
import json
import test_tabs { BoundingBox, BrowserTab, css, open_blank_tab, wait }
import ./helpers { at, game_at, meters, pixel, rows, saved_game, wind_number, yard_canvas }
import ./rules/game { Game }
import ./rules/pin { Pin }
import ./rules/vector { Vector }

with test_tabs

const tracks_switch = "Show what the scraps told you"

type Screen = (Int, Int)

fn open_phone(screen: Screen, played: Game?, address: Str = "/") -> BrowserTab {
  tab = open_blank_tab()
  tab.add_touch_screen()
  tab.set_frame_rate(10)
  tab.resize(screen.0, screen.1)
  tab.store(:session, "game", json.encode(played))
  tab.visit(address)
  tab
}

fn start_on_phone(screen: Screen) -> BrowserTab {
  tab = open_phone(screen, none, address: "/?wind={wind_number}")
  tab.tap("Start watching")
  wait(1s)
  tab
}

fn main_button() -> Text { css(".panel .primary") }

fn middle_of(box: BoundingBox) -> Vector { at(box.x + box.width / 2.0, box.y + box.height / 2.0) }

fn spot_of(tab: BrowserTab, target: Str) -> Vector { middle_of(tab.bounding_box(target)) }

// A spot is in pixels from the screen's top left corner.
fn tap_spot(tab: BrowserTab, spot: Vector) {
  whole = tab.bounding_box(css("html"))
  tab.finger_down(css("html"), spot.x - whole.x, spot.y - whole.y)
  tab.finger_up()
}

fn tap_yard(tab: BrowserTab, place: Vector) {
  yard = tab.bounding_box(yard_canvas())
  tap_spot(tab, at(yard.x, yard.y) + pixel(tab, place))
}

fn is_in_sight(box: BoundingBox, screen: Screen) -> Bool {
  min(box.x, box.y) >= -0.5
    and box.x + box.width <= F64(screen.0) + 0.5
    and box.y + box.height <= F64(screen.1) + 0.5
}

fn are_apart(boxes: [BoundingBox]) -> Bool {
  boxes.all(box => boxes.count(other => other.overlaps(box)) == 1)
}

fn expect_in_sight_together(tab: BrowserTab, screen: Screen, targets: [Text]) {
  boxes = targets.map(target => tab.bounding_box(target))
  expect boxes.all(box => is_in_sight(box, screen)) and are_apart(boxes)
}

test "a tap for Undo as the first look ends undoes, and all that's needed is in sight" {
  set_time_limit(120s)
  screen = each((360, 640), (390, 664), (414, 715))
  tab = start_on_phone(screen)
  for _ in 0..2 { tap_yard(tab, meters(4.7, 14.5)) }
  expect rows(tab) == ["1 counterclockwise"]
  undo = spot_of(tab, "Undo")
  wait(7s)
  tap_spot(tab, undo)
  expect rows(tab) == ["1 clockwise"] and saved_game(tab).stage == :guessing
  expect_in_sight_together(tab, screen, [yard_canvas(), "Undo", "Look again", "Reveal the wind"])
  tap_spot(tab, spot_of(tab, "Reveal the wind"))
  expect rows(tab).last() == "This yard 100 of 100"
}

test "a tap for the tracks just after a reveal begins draws them, and stays at that reveal" {
  set_time_limit(120s)
  screen = each((390, 750), (412, 785))
  tab = open_phone(screen, game_at(wind_number, 1))
  tab.tap("counterclockwise")
  for place in [meters(5.3, 8.1), meters(11.8, 15.0)] { tap_yard(tab, place) }
  tab.tap("Reveal the wind")
  switch = tab.bounding_box(tracks_switch)
  expect is_in_sight(switch, screen)
  wait(800ms)
  tap_spot(tab, middle_of(switch))
  expect saved_game(tab).stage == :revealed and tab.is_checked(tracks_switch)
  expect rows(tab).last() == "This yard 200 of 200"
}
