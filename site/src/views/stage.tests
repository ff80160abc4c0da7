import test_tabs { css, role, wait }
import ../helpers { load, open_page, rows, saved_game, shows_whole_yard, start_game, yard_canvas }
import ../rules/samples { game_at, wind_number }

with test_tabs

test "a small phone that's held sideways shows the whole yard" {
  tab = open_page(none, screen: (640, 360))
  tab.click("Start watching")
  wait(500ms)
  expect shows_whole_yard(tab, (640, 360))
}

// The widths are on both sides of each one at which the layout changes.
test "in a window of any shape, a look begins with all of a large, square yard in sight" {
  set_time_limit(120s)
  tab = open_page(none)
  tab.set_frame_rate(2)
  for width in [320, 640, 641, 896, 897, 1600] {
    for height in [280, 500, 660, 1000] {
      tab.resize(width, height)
      load(tab, none)
      tab.click("Start watching")
      wait(500ms)
      box = tab.bounding_box(yard_canvas())
      expect shows_whole_yard(tab, (width, height)) and not tab.overflows_horizontally(css("html"))
      expect box.width.is_near(box.height, 1.0) and box.width >= 0.45 * F64(min(width, height))
    }
  }
}

test "a double click that closes the help places no pin in the yard behind it" {
  tab = start_game()
  tab.click("How to play")
  wait(500ms)
  tab.point_at(role(:dialog), -100.0, 200.0)
  tab.double_click(role(:dialog))
  expect not tab.is_visible(role(:dialog)) and rows(tab).is_empty()
}

// The yard fills this window, so it's under the pointer once the help closes or a look begins.
test "no double click on a button goes on to press the yard" {
  set_time_limit(120s)
  (yards_played, labels) = each(
    (0, ["Look again"]),
    (0, ["How to play", "Back to the yard"]),
    (0, ["How to play", "Abandon this game", "Start watching"]),
    (0, ["Nothing spins here", "Next yard: 240 scraps"]),
    (7, ["Nothing spins here", "See how little you need", "Play a new wind"]),
  )

  tab = open_page(game_at(wind_number, yards_played))
  tab.resize(380, 380)
  for label in labels[..labels.size - 1] {
    tab.click(label)
    wait(1s)
  }

  tab.double_click(labels[labels.size - 1])
  expect saved_game(tab).stage == :guessing and saved_game(tab).pins.is_empty()
}

test "the yard takes a press that's later or further off than a double click's, or follows its own" {
  (pause, shift) = each((600ms, 0.0), (0ms, 40.0))
  tab = start_game()
  tab.click("How to play")
  wait(500ms)
  (help, yard) = (tab.bounding_box(role(:dialog)), tab.bounding_box(yard_canvas()))
  tab.point_at(role(:dialog), -100.0, 200.0)
  tab.pointer_down()
  tab.pointer_up()
  wait(pause)
  tab.point_at(yard_canvas(), help.x - 100.0 + shift - yard.x, help.y + 200.0 - yard.y)
  tab.double_click(yard_canvas())
  expect rows(tab) == ["1 counterclockwise"]
}

test "a double click on Abandon stops at the first screen" {
  tab = start_game()
  tab.resize(380, 380)
  tab.click("How to play")
  wait(1s)
  tab.double_click("Abandon this game")
  expect tab.is_visible("Start watching")
}
