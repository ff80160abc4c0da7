// These undo changes to the pins on the page.
import test_tabs { BrowserTab, css }
import ./helpers {
  after_a_look, answer, click_yard, head_at, open_page, point, press_main_button, rows, saved_game,
  start_game, stroke,
}
import ./rules/pin { Pin }
import ./rules/samples { at, game_at, meters, trial_after, wind_number }
import ./rules/vector { Vector }

with test_tabs

fn pins(tab: BrowserTab) -> List<Pin> { saved_game(tab).pins }

test "a pin that was reversed by mistake earns its full points after Undo" {
  set_time_limit(120s)
  tab = after_a_look()
  for _ in 0..2 { click_yard(tab, meters(4.7, 14.5)) }
  expect rows(tab) == ["1 counterclockwise"]
  tab.click("Undo")
  expect rows(tab) == ["1 clockwise"] and head_at(tab, meters(4.7, 14.5)) == :coral
  press_main_button(tab)
  expect rows(tab).last() == "This yard 100 of 100"
}

test "a pin that was dragged over the fence comes back with its place, spin and number" {
  set_time_limit(120s)
  tab = open_page(game_at(wind_number, 1))
  tab.click("counterclockwise")
  for place in [meters(5.3, 8.1), meters(11.8, 15.0), meters(16.0, 3.0)] { click_yard(tab, place) }
  placed = pins(tab)
  stroke(tab, [meters(5.3, 8.1), meters(-0.4, 8.1)])
  expect pins(tab) == placed[1..]
  tab.click("Undo")
  expect pins(tab) == placed and rows(tab).size == 3 and head_at(tab, meters(5.3, 8.1)) == :teal
  tab.click("Undo")
  expect pins(tab) == placed[..2]
  press_main_button(tab)
  expect saved_game(tab).cards[1].is_read() and rows(tab).last() == "This yard 200 of 200"
}

test "a whole loop, a whole drag and a press of a pin's button are one thing each" {
  set_time_limit(120s)
  tab = after_a_look()
  expect tab.is_disabled("Undo")
  stroke(tab, [meters(10.0, 8.0), meters(12.0, 10.0), meters(10.0, 12.0), meters(8.0, 10.0)])
  looped = pins(tab)
  stroke(tab, [meters(10.0, 10.0), meters(8.0, 7.0), meters(6.0, 6.0), meters(4.0, 4.0)])
  tab.click("Reverse pin 1")
  expect head_at(tab, meters(4.0, 4.0)) == :teal
  tab.click("Undo")
  expect head_at(tab, meters(4.0, 4.0)) == :coral
  tab.click("Undo")
  expect pins(tab) == looped and head_at(tab, meters(10.0, 10.0)) == :coral
  tab.click("Undo")
  expect rows(tab).is_empty() and tab.is_enabled("Nothing spins here") and tab.is_disabled("Undo")
  emptied = saved_game(tab)
  tab.press("u")
  expect saved_game(tab) == emptied and tab.is_disabled("Undo")

  // The keys are still heard, though the button that had the focus has been disabled.
  tab.press("p")
  expect rows(tab) == ["1 clockwise"]
}

test "a refused pin, a swipe, a look and choosing a spin don't count, and are left as they are" {
  set_time_limit(120s)
  tab = after_a_look()
  for i in 1..=5 { click_yard(tab, at(140.0 * F64(i), 500.0)) }
  five = pins(tab)
  click_yard(tab, at(840.0, 500.0))
  stroke(tab, [at(200.0, 800.0), at(600.0, 800.0)])
  tab.click("counterclockwise")
  tab.click("Look again")
  tab.click("Undo")
  expect pins(tab) == five[..4] and tab.attribute("counterclockwise", "aria-pressed") == "true"
  expect tab.texts(css(".looks small")) == ["1 left"]
  click_yard(tab, at(500.0, 200.0))
  expect rows(tab).last() == "5 counterclockwise"
  tab.click("Undo")
  expect pins(tab) == five[..4]
}

test "a drag that ends where it began is one thing, so undoing it doesn't cost the pin" {
  tab = start_game()
  click_yard(tab, at(200.0, 200.0))
  stroke(tab, [at(200.0, 200.0), at(400.0, 400.0), at(200.0, 200.0)])
  tab.click("Undo")
  expect rows(tab) == ["1 clockwise"]
}

test "in a trial, the keys undo and leave the aim alone, and a reload keeps only the pins" {
  set_time_limit(120s)
  tab = open_page(trial_after(""))
  for key in ["p", "right", "right", "right", "right", "p"] { tab.press(key) }
  both = pins(tab)
  tab.press("x")
  expect pins(tab) == both[..1]
  tab.press("u")
  expect pins(tab) == both and both[1].place == meters(12.0, 10.0)
  tab.press(each("ctrl+z", "meta+z"))
  expect pins(tab) == both[..1]

  // The next pin goes where the aim is.
  tab.press("p")
  expect pins(tab) == both
  tab.press("u")
  tab.reload()
  expect pins(tab) == both[..1] and rows(tab) == ["1 clockwise"] and tab.is_disabled("Undo")
}

test "a held key undoes once, and none redoes or undoes behind the help" {
  tab = start_game()
  for i in 1..=3 { click_yard(tab, at(200.0 * F64(i), 500.0)) }
  tab.key_down("u")
  tab.key_repeat("u")
  tab.key_up("u")
  for key in ["ctrl+shift+z", "ctrl+y"] { tab.press(key) }
  tab.click("How to play")
  tab.press("u")
  expect pins(tab).size == 2
}

test "undoing during a drag drops it, since the pin that's held may get another number" {
  tab = start_game()
  for x in [200.0, 600.0] { click_yard(tab, at(x, 500.0)) }
  both = pins(tab)
  tab.click("Remove pin 1")
  point(tab, at(600.0, 500.0))
  tab.pointer_down()
  point(tab, at(800.0, 800.0))
  tab.press("u")
  tab.pointer_up()
  expect pins(tab) == both
}

test "with nothing to take back, the key leaves a press alone" {
  tab = start_game()
  point(tab, at(600.0, 500.0))
  tab.pointer_down()
  tab.press("u")
  tab.pointer_up()
  expect rows(tab) == ["1 clockwise"]
}

test "nothing from an abandoned game can be undone in the next" {
  set_time_limit(120s)
  tab = after_a_look()
  for x in [200.0, 600.0] { click_yard(tab, at(x, 500.0)) }
  tab.click("How to play")
  tab.click("Abandon this game")
  tab.click(each("Start watching", "Find your limit"))
  expect rows(tab).is_empty() and tab.is_disabled("Undo")
}

test "nothing from one yard can be undone in the next" {
  set_time_limit(120s)
  tab = start_game()
  for x in [200.0, 600.0] { click_yard(tab, at(x, 500.0)) }
  expect tab.is_enabled("Undo")
  answer(tab)
  revealed = saved_game(tab)
  for key in ["u", "ctrl+z"] { tab.press(key) }
  expect saved_game(tab) == revealed and not tab.is_visible("Undo")
  press_main_button(tab)
  expect rows(tab).is_empty() and tab.is_disabled("Undo")
}

test "going Back to a page can't undo what has been played since" {
  tab = start_game()
  for x in [200.0, 600.0] { click_yard(tab, at(x, 500.0)) }
  tab.visit("/")
  click_yard(tab, at(400.0, 200.0))
  tab.back()
  expect rows(tab).size == 3 and tab.is_disabled("Undo")
}

test "Undo works when the browser won't save the game" {
  tab = start_game()
  tab.set_storage_full(true)
  for x in [200.0, 600.0] { click_yard(tab, at(x, 500.0)) }
  tab.click("Undo")
  expect rows(tab) == ["1 clockwise"] and tab.is_enabled("Undo")
}
