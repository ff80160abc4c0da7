import test_tabs { css, wait }
import ../helpers {
  after_a_look, click_yard, draw_half_loop, is_in_sight, rows, shows_whole_yard, start_game, stroke,
  yard_canvas,
}
import ../rules/samples { meters }

with test_tabs

const loop_advice = "To place a pin, tap the yard or draw a whole loop."
const first_hint = "Tap the yard to pin an eye, or draw a loop round it the way that it spins."

test "advice ends with its yard, but the chosen spin lasts until a reload" {
  tab = after_a_look()
  tab.click("counterclockwise")
  stroke(tab, [meters(4.7, 13.0), meters(6.2, 14.5), meters(4.7, 16.0)])
  expect tab.is_visible(loop_advice) and not tab.is_visible(first_hint)
  tab.click("Nothing spins here")
  wait(1s)
  tab.click("Next yard: 240 scraps")
  wait(1s)
  expect tab.is_visible(first_hint) and not tab.is_visible(loop_advice)
  click_yard(tab, meters(5.3, 8.1))
  tab.reload()
  click_yard(tab, meters(11.8, 15.0))
  expect rows(tab) == ["1 counterclockwise", "2 clockwise"]
}

test "the page scrolls to advice only after the look, and then the main button waits" {
  screen = (380, 380)
  tab = start_game(screen: screen, has_touch: true)
  wait(1s)
  yard = tab.bounding_box(yard_canvas())
  draw_half_loop(tab, meters(4.7, 14.5))
  wait(500ms)
  expect tab.bounding_box(yard_canvas()) == yard and shows_whole_yard(tab, screen)
  expect tab.is_visible(loop_advice) and not is_in_sight(tab.bounding_box(css(".notice")), screen)

  wait(7s)
  expect tab.is_enabled("Nothing spins here")
  draw_half_loop(tab, meters(4.7, 14.5))
  wait(500ms)
  expect tab.is_visible(loop_advice) and is_in_sight(tab.bounding_box(css(".notice")), screen)
  expect tab.is_disabled("Nothing spins here")
}
