// These measure where things are, on screens of many shapes: in sight, uncovered and still.
import test_tabs { BoundingBox, BrowserTab, becomes_true, css, wait }
import ./helpers {
  Screen, answer, draw_half_loop, is_in_sight, load, main_button, middle_of, open_page, rows,
  saved_game, scroll_to_end, settle_at_end, shows_whole_yard, spot_of, start_game, tap_spot,
  tap_yard, tracks_switch, yard_canvas,
}
import ./rules/game { Game, Stage }
import ./rules/pin { Pin }
import ./rules/samples {
  after_first_look, at_last_yard, five_places, game_at, game_in, meters, trial_after, wind_number,
}
import ./rules/vector { Vector }

with test_tabs

test "a small phone that's held sideways shows the whole yard" {
  tab = open_page(none, screen: (640, 360))
  tab.click("Start watching")
  wait(500ms)
  expect shows_whole_yard(tab, (640, 360))
}

// The widths are on both sides of each one at which the layout changes.
test "in a window of any shape, a look begins with all of a large, square yard in sight" {
  set_time_limit(120s)
  tab = open_page(none)
  tab.set_frame_rate(2)
  for width in [320, 640, 641, 896, 897, 1600] {
    for height in [280, 500, 660, 1000] {
      tab.resize(width, height)
      load(tab, none)
      tab.click("Start watching")
      wait(500ms)
      box = tab.bounding_box(yard_canvas())
      expect shows_whole_yard(tab, (width, height)) and not tab.overflows_horizontally(css("html"))
      expect box.width.is_near(box.height, 1.0) and box.width >= 0.45 * F64(min(width, height))
    }
  }
}

test "the page fits a phone, where the look begins with the yard in sight" {
  tab = open_page(none, screen: (340, 600))
  tab.click("Start watching")
  wait(500ms)
  expect shows_whole_yard(tab, (340, 600))
  expect not tab.overflows_horizontally(css("html"))
  answer(tab)
  expect not tab.overflows_horizontally(css("html"))
}

test "a trial can be played by touch, and each of its screens fits a phone" {
  set_time_limit(120s)
  screen = (320, 600)
  tab = open_page(none, screen: screen, has_touch: true)
  (game_button, trial_button) =
    (tab.bounding_box("Start watching"), tab.bounding_box("Find your limit"))
  expect is_in_sight(trial_button, screen) and not trial_button.overlaps(game_button)
  expect not tab.overflows_horizontally(css("html"))
  tab.tap("Find your limit")
  wait(1s)
  expect shows_whole_yard(tab, screen)
  tab.tap(yard_canvas())
  expect rows(tab) == ["1 clockwise"]

  // Its limit is step 9, which has the longest name. Its first yard is calm, and it has 14.
  load(tab, at_last_yard("RRRRRMRMRMM", 1))
  for label in ["Nothing spins here", "See your limit", "Yard 2, step 5, read"] {
    expect not tab.overflows_horizontally(css("html"))
    tab.tap(label)
    wait(1s)
  }
}

test "on a phone, Undo fits in the row of the looks, and makes it no taller" {
  set_time_limit(120s)
  tab = open_page(trial_after("RRRR"), has_touch: true)
  tab.set_frame_rate(2)
  for (width, height) in [(320, 600), (360, 700), (390, 844), (641, 360), (844, 390)] {
    tab.resize(width, height)
    (undo, look) = (tab.bounding_box("Undo"), tab.bounding_box("Look again"))
    expect undo.y == look.y and undo.height == look.height and look.height <= 44.0
    expect tab.bounding_box(css(".tools")).height == look.height
    expect tab.bounding_box(css("progress")).width >= 40.0
    expect not tab.overflows_horizontally(css("html"))
  }

  tab.resize(390, 844)
  tab.tap(yard_canvas())
  expect rows(tab) == ["1 clockwise"]
  tab.tap("Undo")
  expect rows(tab).is_empty()
}

fn are_apart(boxes: [BoundingBox]) -> Bool {
  boxes.all(box => boxes.count(other => other.overlaps(box)) == 1)
}

fn expect_in_sight_together(tab: BrowserTab, screen: Screen, targets: [Text]) {
  boxes = targets.map(target => tab.bounding_box(target))
  expect boxes.all(box => is_in_sight(box, screen)) and are_apart(boxes)
}

test "a tap for Undo as the first look ends undoes, and all that's needed is in sight" {
  set_time_limit(120s)
  screen = each((360, 640), (390, 664), (414, 715))
  tab = start_game(screen: screen, has_touch: true)
  wait(1s)
  for _ in 0..2 { tap_yard(tab, meters(4.7, 14.5)) }
  expect rows(tab) == ["1 counterclockwise"]
  undo = spot_of(tab, "Undo")
  wait(7s)
  tap_spot(tab, undo)
  expect rows(tab) == ["1 clockwise"] and saved_game(tab).stage == :guessing
  expect_in_sight_together(tab, screen, [yard_canvas(), "Undo", "Look again", "Reveal the wind"])
  tap_spot(tab, spot_of(tab, "Reveal the wind"))
  expect rows(tab).last() == "This yard 100 of 100"
}

test "a tap for the tracks just after a reveal begins draws them, and stays at that reveal" {
  set_time_limit(120s)
  screen = each((390, 750), (412, 785))
  tab = open_page(game_at(wind_number, 1), screen: screen, has_touch: true)
  tab.tap("counterclockwise")
  for place in [meters(5.3, 8.1), meters(11.8, 15.0)] { tap_yard(tab, place) }
  tab.tap("Reveal the wind")
  switch = tab.bounding_box(tracks_switch)
  expect is_in_sight(switch, screen)
  wait(800ms)
  tap_spot(tab, middle_of(switch))
  expect saved_game(tab).stage == :revealed and tab.is_checked(tracks_switch)
  expect rows(tab).last() == "This yard 200 of 200"
}

// The trial's step has the longest name of any.
test "on any upright phone, the yard and all its buttons are in sight together" {
  set_time_limit(120s)
  tab = open_page(
    each(game_in(:guessing), trial_after("RRRR")),
    screen: (360, 640),
    has_touch: true,
  )
  buttons: List<Text> = ["Undo", "Look again", "clockwise", "counterclockwise", main_button()]
  for width in [360, 375, 390, 412, 440, 600] {
    for height in [640, 664, 715, 785, 932] {
      tab.resize(width, height)
      expect_in_sight_together(tab, (width, height), buttons + [yard_canvas()])
      expect tab.bounding_box(yard_canvas()).width >= 300.0
    }
  }
}

// A button is drawn smaller while it's pressed, and Chromium keeps it so for a moment after a tap.
// That moment passes in real time, which `wait` skips, so this asks until it's over.
fn let_buttons_spring_back(tab: BrowserTab) {
  for _ in 0..5000 {
    if tab.count(css("button:active")) == 0 { return }
  }

  panic("a button stays pressed")
}

fn controls(tab: BrowserTab) -> List<BoundingBox> {
  let_buttons_spring_back(tab)
  tab.bounding_boxes(css("main button, main label"))
}

test "a button that has just been tapped is measured at its full size" {
  tab = open_page(game_in(:finished), screen: (1280, 800), has_touch: true)
  before = controls(tab)
  for _ in 0..3 {
    tab.tap("Copy a challenge")
    expect controls(tab) == before
  }
}

// Nothing covers a control, and none has moved once the time is up.
fn expect_still_for(tab: BrowserTab, time: Duration) {
  before = controls(tab)
  wait(time)
  expect controls(tab) == before and are_apart(before)
}

test "on a screen of any shape, no control moves or is covered as a reveal or a look goes on" {
  set_time_limit(240s)
  screen = each((320, 568), (360, 640), (390, 750), (600, 800), (844, 390), (1280, 500))
  tab = open_page(game_at(wind_number, 5), screen: screen, has_touch: true)
  tab.tap(main_button())
  expect_still_for(tab, 2s)
  tab.tap("Next yard: 20 scraps")
  expect_still_for(tab, 8s)
  expect tab.is_enabled("Nothing spins here")
}

table Advice | pins: Int | words: Str {
  whole_loop | 0         | "To place a pin, tap the yard or draw a whole loop."
  five_pins  | 5         | "You have only 5 pins. Move one, or take one out."
}

fn ask_for(tab: BrowserTab, advice: Advice) {
  match advice {
    :whole_loop => draw_half_loop(tab, meters(4.7, 14.5))
    :five_pins => tap_yard(tab, meters(4.7, 14.5))
  }

  wait(300ms)
}

fn notice(words: Str) -> Text { css("main :not(:has(*))", text: words) }

test "a late or second tap to close advice leaves the pins, looks and answer alone" {
  set_time_limit(240s)
  (screen, advice) = (each((390, 664), (412, 785)), each(Advice.all))
  played = after_first_look(advice.pins)
  tab = open_page(played, screen: screen, has_touch: true)
  for is_late in [true, false] {
    ask_for(tab, advice)
    spot = spot_of(tab, notice(advice.words))
    if is_late {
      expect becomes_true(6s, () => not tab.is_visible(advice.words))
    } else {
      tap_spot(tab, spot)
      wait(700ms)
    }

    tap_spot(tab, spot)
    expect saved_game(tab) == played
  }

  ask_for(tab, advice)
  expect_in_sight_together(tab, screen, [notice(advice.words), main_button()])
}

// The notice can be read, and neither hides a control nor moves one as it goes.
fn expect_harmless(tab: BrowserTab, screen: Screen, words: Str) {
  box = tab.bounding_box(notice(words))
  beside = controls(tab) + [tab.bounding_box(yard_canvas())]
  expect is_in_sight(box, screen) and not beside.any(it => it.overlaps(box))
  expect_still_for(tab, 5s)
  expect not tab.is_visible(words)
}

test "on a screen of any shape, each notice is in sight, and over nothing that can be pressed" {
  set_time_limit(240s)
  screen = each((320, 568), (360, 640), (412, 785), (640, 360), (844, 390), (1280, 800))
  tab = open_page(none, screen: screen, has_touch: true)
  tab.set_frame_rate(2)
  for advice in Advice.all {
    load(tab, after_first_look(advice.pins))
    settle_at_end(tab)
    tab.hover(yard_canvas())
    ask_for(tab, advice)
    expect_harmless(tab, screen, advice.words)
  }

  load(tab, game_in(:finished))
  settle_at_end(tab)
  tab.tap("Copy a challenge")
  wait(300ms)
  expect_harmless(tab, screen, "Copied. The link deals the same eight yards.")
}

fn with_five_pins_at_end(screen: Screen) -> BrowserTab {
  tab = open_page(after_first_look(0), screen: screen, has_touch: true)
  for place in five_places { tap_yard(tab, place) }
  expect rows(tab).size == 5
  scroll_to_end(tab)
  tab
}

test "five taps on Undo in one spot take out five pins" {
  set_time_limit(120s)
  tab = with_five_pins_at_end(each((390, 844), (390, 664)))
  undo = spot_of(tab, "Undo")
  for _ in 0..5 {
    tap_spot(tab, undo)
    wait(200ms)
  }

  expect saved_game(tab) == after_first_look(0)
}

test "two taps on Remove pin 1 in one spot take out the first two pins" {
  set_time_limit(120s)
  tab = with_five_pins_at_end(each((390, 844), (390, 664)))
  placed = saved_game(tab).pins
  remove = spot_of(tab, "Remove pin 1")
  for _ in 0..2 {
    tap_spot(tab, remove)
    wait(700ms)
  }

  expect saved_game(tab).pins == placed[2..] and saved_game(tab).stage == :guessing
  expect rows(tab) == ["1 clockwise", "2 clockwise", "3 clockwise"]
}

type Removal = undo | first | last

// The rows that come or go are last, and every control before them is where it was.
fn expect_in_place(tab: BrowserTab, before: [BoundingBox]) {
  wait(600ms)
  after = controls(tab)
  kept = min(before.size, after.size)
  expect after[..kept] == before[..kept]
}

// At a width of 465, the hint for a yard with no pins is a line shorter than the other.
test "on a screen of any shape, however it's scrolled, no control moves as pins come and go" {
  set_time_limit(480s)
  screen = each((320, 568), (360, 640), (390, 844), (465, 800), (700, 360), (1280, 600))
  tab = open_page(none, screen: screen, has_touch: true)
  tab.set_frame_rate(2)
  for removal in Removal.all {
    load(tab, after_first_look(0))
    settle_at_end(tab)
    for _ in 0..5 {
      before = controls(tab)
      for key in ["right", "right", "p"] { tab.press(key) }
      expect_in_place(tab, before)
    }

    // For the first pin's button, the page stops short of the list's end.
    scroll_to_end(tab)
    if removal == :first { tab.scroll_by(css(".panel"), 0.0, -100.0) }
    for pins in reverse 1..=5 {
      label = match removal {
        :undo => "Undo"
        :first => "Remove pin 1"
        :last => "Remove pin {pins}"
      }

      tab.hover(label)
      before = controls(tab)
      tab.tap(label)
      expect_in_place(tab, before)
      expect rows(tab).size == pins - 1
    }
  }
}
