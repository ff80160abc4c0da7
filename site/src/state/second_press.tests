// These press twice, by a double click or a slower second tap, and see that it costs nothing.
import test_tabs { BoundingBox, BrowserTab, becomes_true, css, role, wait }
import ../helpers {
  after_a_look, click_yard, is_in_sight, load, main_button, middle_of, open_page, rows, saved_game,
  settle_at_end, spot_of, start_game, tap_spot, yard_canvas,
}
import ../rules/game { Game, Stage }
import ../rules/pin { Pin }
import ../rules/samples {
  after_first_look, at, at_last_yard, game_at, game_in, meters, wind_number,
}
import ../rules/vector { Vector }

with test_tabs

// What a player can't get back once it's changed. A pin can always be reversed again.
fn irreversible_part(played: Game) -> (Int, Stage, Int, List<Vector>) {
  (played.round, played.stage, played.looks_left, played.pins.map(it => it.place))
}

test "a double click on any button costs no more than one click" {
  set_time_limit(480s)
  played = game_in(each(Stage.all))
  tab = open_page(played)
  tab.set_frame_rate(2)
  (panel, buttons) = (tab.bounding_box(css(".panel")), tab.bounding_boxes(css(".panel button")))
  for button in buttons {
    [once, twice] = [false, true].map(is_double => {
      load(tab, played, address: "/")
      wait(1s)
      tab.point_at(css(".panel"), button.x + 15.0 - panel.x, button.y + 15.0 - panel.y)
      if is_double {
        tab.double_click(css(".panel"))
      } else {
        tab.pointer_down()
        tab.pointer_up()
      }

      irreversible_part(saved_game(tab))
    }) else panic("there are two ways to click")

    expect twice == once
  }
}

test "a double click takes out one pin, and not the next as well" {
  tab = start_game()
  for i in 1..=3 { click_yard(tab, at(200.0 * F64(i), 500.0)) }
  tab.double_click("Remove pin 1")
  expect rows(tab).size == 2
}

test "each press of Undo counts, however quick" {
  tab = start_game()
  for i in 1..=3 { click_yard(tab, at(200.0 * F64(i), 500.0)) }
  tab.double_click("Undo")
  expect rows(tab) == ["1 clockwise"]
}

test "a double click on Abandon stops at the first screen" {
  tab = start_game()
  tab.resize(380, 380)
  tab.click("How to play")
  wait(1s)
  tab.double_click("Abandon this game")
  expect tab.is_visible("Start watching")
}

test "a double click neither skips the reveal nor answers the next yard" {
  tab = start_game()
  wait(8s)
  tab.double_click("Nothing spins here")
  wait(1s)
  expect tab.texts(css("h2")) == ["The wind kept its secret"]
  tab.double_click("Next yard: 240 scraps")
  expect tab.texts(css("h2")) == ["240 scraps"] and tab.is_disabled("Watch the scraps…")
}

test "a second tap on Reveal doesn't leave the reveal" {
  tab = open_page(game_in(:guessing), screen: (390, 664), has_touch: true)
  spot = spot_of(tab, "Reveal the wind")
  tap_spot(tab, spot)
  wait(800ms)
  tap_spot(tab, spot)
  expect saved_game(tab).stage == :revealed
}

// What's over the yard's panel, or in its place.
type Cover = nothing | help | link

fn put_on(tab: BrowserTab, cover: Cover) {
  if cover == :link { tab.visit("/?wind=6") }
  if cover != :help { return settle_at_end(tab) }
  wait(1s)
  tab.tap("How to play")
  wait(1s)
}

test "after a tap on any control, the main button can't be pressed where another just was" {
  set_time_limit(480s)
  (screen, stage) = (each((320, 568), (390, 664)), each(Stage.guessing, :revealed))
  cover = each(Cover.all)
  var played = after_first_look(5)
  if stage == :revealed { played.reveal() }
  tab = open_page(played, address: "/", screen: screen, has_touch: true)
  tab.set_frame_rate(2)
  put_on(tab, cover)
  others = match cover {
    :nothing => ".panel button:not(.primary), .panel label"
    :help => "dialog button"
    :link => ".panel button"
  }

  boxes = tab.bounding_boxes(css(others)).filter(box => is_in_sight(box, screen))
  expect not boxes.is_empty()
  for index, box in boxes {
    if index > 0 {
      load(tab, played, address: "/")
      put_on(tab, cover)
    }

    tap_spot(tab, middle_of(box))
    wait(700ms)
    if tab.is_visible("Start watching") or tab.is_disabled(main_button()) { continue }
    main = tab.bounding_box(main_button())
    expect not boxes.any(it => it.overlaps(main))
  }
}

test "a double click on the last yard's button doesn't throw the results away" {
  // Three strays push that button down to where "Play a new wind" will be.
  var played = game_at(wind_number, 7)
  for x in [500.0, 600.0, 700.0] {
    expect played.change_pins(:add(Pin { place: Vector { x, y: 100.0 }, spin: :clockwise }))
  }

  played.reveal()
  tab = open_page(played)
  wait(1s)
  button = tab.bounding_box("See how little you need")
  tab.point_at("See how little you need", 30.0, 10.0)
  tab.double_click("See how little you need")
  clicked = BoundingBox { x: button.x + 30.0, y: button.y + 10.0, width: 1.0, height: 1.0 }
  expect tab.texts(css("h2")) == ["The wind wins this time"]
  expect tab.bounding_box("Play a new wind").overlaps(clicked)
}

test "a double click on the last yard's button stops at the trial's end" {
  set_time_limit(120s)
  tab = open_page(at_last_yard("RRMRMMRMMRM", 1))
  tab.click("Nothing spins here")
  wait(1s)
  tab.point_at("See your limit", each(30.0, 300.0), 10.0)
  tab.double_click("See your limit")
  expect tab.texts(css("h2")) == ["Your limit is step 6 30 scraps"]
}

test "a double click that closes the help places no pin in the yard behind it" {
  tab = start_game()
  tab.click("How to play")
  wait(500ms)
  tab.point_at(role(:dialog), -100.0, 200.0)
  tab.double_click(role(:dialog))
  expect not tab.is_visible(role(:dialog)) and rows(tab).is_empty()
}

// The yard fills this window, so it's under the pointer once the help closes or a look begins.
test "no double click on a button goes on to press the yard" {
  set_time_limit(120s)
  (yards_played, labels) = each(
    (0, ["Look again"]),
    (0, ["How to play", "Back to the yard"]),
    (0, ["How to play", "Abandon this game", "Start watching"]),
    (0, ["Nothing spins here", "Next yard: 240 scraps"]),
    (7, ["Nothing spins here", "See how little you need", "Play a new wind"]),
  )

  tab = open_page(game_at(wind_number, yards_played))
  tab.resize(380, 380)
  for label in labels[..labels.size - 1] {
    tab.click(label)
    wait(1s)
  }

  tab.double_click(labels[labels.size - 1])
  expect saved_game(tab).stage == :guessing and saved_game(tab).pins.is_empty()
}

test "the yard takes a press that's later or further off than a double click's, or follows its own" {
  (pause, shift) = each((600ms, 0.0), (0ms, 40.0))
  tab = start_game()
  tab.click("How to play")
  wait(500ms)
  (help, yard) = (tab.bounding_box(role(:dialog)), tab.bounding_box(yard_canvas()))
  tab.point_at(role(:dialog), -100.0, 200.0)
  tab.pointer_down()
  tab.pointer_up()
  wait(pause)
  tab.point_at(yard_canvas(), help.x - 100.0 + shift - yard.x, help.y + 200.0 - yard.y)
  tab.double_click(yard_canvas())
  expect rows(tab) == ["1 counterclockwise"]
}

test "as the help closes, the main button waits but the key R doesn't" {
  tab = after_a_look()
  click_yard(tab, meters(4.7, 14.5))
  tab.click("How to play")
  tab.click("Back to the yard")
  expect tab.is_disabled("Reveal the wind")
  tab.press("r")
  expect rows(tab).last() == "This yard 100 of 100"
}

type Arrival = answer | reload | link

test "however a reveal comes, its button waits 0.9 s and then takes the focus" {
  arrival = each(Arrival.all)
  tab = open_page(game_in(if arrival == :answer { :guessing } else { :revealed }))
  match arrival {
    :answer => tab.click("Reveal the wind")
    :reload => tab.reload()
    :link => {
      tab.visit("/?wind=6")
      tab.click("Back to your game")
    }
  }

  expect not becomes_true(850ms, () => tab.is_enabled(main_button()))
  wait(100ms)
  expect tab.is_enabled(main_button()) and tab.is_focused(main_button())
}

test "after the help, a reveal's button waits again, but leaves the focus where it is" {
  (before_help, in_help) = (each(200ms, 2s), each(200ms, 2s))
  tab = open_page(game_in(:revealed))
  wait(before_help)
  tab.click("How to play")
  wait(in_help)
  tab.click("Back to the yard")
  expect not becomes_true(850ms, () => tab.is_enabled(main_button()))
  wait(100ms)
  expect tab.is_enabled(main_button()) and tab.is_focused("How to play")
}

test "on the way back from a link, the button that answers waits 0.9 s" {
  tab = open_page(game_in(:guessing), address: "/?wind=6")
  tab.click("Back to your game")
  expect not becomes_true(850ms, () => tab.is_enabled("Reveal the wind"))
  expect becomes_true(100ms, () => tab.is_enabled("Reveal the wind"))
}
