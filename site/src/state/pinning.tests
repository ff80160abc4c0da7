import test_tabs { BrowserTab, wait }
import ../helpers {
  after_a_look, click_yard, head_at, pixel, point, press_main_button, rows, saved_game, start_game,
  stroke, yard_canvas,
}
import ../rules/samples { at, meters }

with test_tabs

test "a tap places a pin with the chosen spin, and another reverses it" {
  tab = after_a_look()
  click_yard(tab, at(200.0, 700.0))
  tab.click("counterclockwise")
  click_yard(tab, at(800.0, 300.0))
  expect rows(tab) == ["1 clockwise", "2 counterclockwise"]
  expect head_at(tab, at(200.0, 700.0)) == :coral and head_at(tab, at(800.0, 300.0)) == :teal
  click_yard(tab, at(205.0, 705.0))
  tab.click("Reverse pin 2")
  expect rows(tab) == ["1 counterclockwise", "2 clockwise"]
  tab.click("Remove pin 1")
  expect rows(tab) == ["1 clockwise"]
  expect head_at(tab, at(200.0, 700.0)) == :nothing and head_at(tab, at(800.0, 300.0)) == :coral
}

test "a loop places a pin at its center, and a swipe only gets advice" {
  tab = after_a_look()
  stroke(tab, [at(500.0, 320.0), at(420.0, 400.0), at(500.0, 480.0), at(580.0, 400.0)])
  expect head_at(tab, at(500.0, 400.0)) == :teal
  stroke(tab, [at(200.0, 800.0), at(600.0, 800.0)])
  expect rows(tab) == ["1 counterclockwise"]
  expect tab.is_visible("To place a pin, tap the yard or draw a whole loop.")
}

test "a pin follows a drag, and is taken out over the fence" {
  tab = after_a_look()
  click_yard(tab, at(200.0, 200.0))
  point(tab, at(200.0, 200.0))
  tab.pointer_down()
  point(tab, at(600.0, 500.0))
  expect head_at(tab, at(600.0, 500.0)) == :coral and head_at(tab, at(200.0, 200.0)) == :nothing
  tab.pointer_up()
  expect head_at(tab, at(600.0, 500.0)) == :coral
  stroke(tab, [at(600.0, 500.0), at(1020.0, 500.0)])
  expect rows(tab).is_empty()
}

test "a second finger is ignored, and an interrupted drag puts the pin back" {
  tab = after_a_look()
  click_yard(tab, at(200.0, 200.0))
  (from, to) = (pixel(tab, at(200.0, 200.0)), pixel(tab, at(600.0, 500.0)))
  tab.finger_down(yard_canvas(), from.x, from.y)
  tab.finger_down(yard_canvas(), 50.0, 500.0, finger: 2)
  tab.finger_up(finger: 2)
  tab.finger_move(yard_canvas(), to.x, to.y)
  expect head_at(tab, at(600.0, 500.0)) == :coral
  tab.cancel_touch()
  expect rows(tab) == ["1 clockwise"] and head_at(tab, at(200.0, 200.0)) == :coral
}

test "a sixth pin is refused, with a reason" {
  tab = start_game()
  for i in 1..=6 { click_yard(tab, at(140.0 * F64(i), 500.0)) }
  expect rows(tab).size == 5
  expect tab.is_visible("You have only 5 pins. Move one, or take one out.")
}

test "a press that's held while the game is abandoned does nothing to the new game" {
  tab = after_a_look()
  click_yard(tab, at(200.0, 200.0))

  // One press drags the pin over the fence, and the other is a tap on bare ground.
  (from, to) = each((at(200.0, 200.0), at(1020.0, 500.0)), (at(600.0, 600.0), at(600.0, 600.0)))
  point(tab, from)
  tab.pointer_down()
  point(tab, to)
  tab.press_in("How to play", "enter")
  tab.press_in("Abandon this game", "enter")
  tab.press_in("Start watching", "enter")
  wait(8s)
  tab.pointer_up()
  expect rows(tab).is_empty()
  click_yard(tab, at(300.0, 300.0))
  expect head_at(tab, at(300.0, 300.0)) == :coral
}

test "a drag goes on when the browser rejects a palm that's resting on the yard" {
  tab = after_a_look()
  click_yard(tab, at(200.0, 200.0))
  point(tab, at(200.0, 200.0))
  tab.pointer_down()
  tab.finger_down(yard_canvas(), 600.0, 600.0)
  tab.cancel_touch()
  point(tab, at(400.0, 400.0))
  tab.pointer_up()
  expect head_at(tab, at(400.0, 400.0)) == :coral
}

type Intrusion = rests | lifts | slides_and_lifts | is_canceled

fn intrude(tab: BrowserTab, intrusion: Intrusion) {
  tab.finger_down(yard_canvas(), 600.0, 600.0)
  if intrusion == :slides_and_lifts { tab.finger_move(yard_canvas(), 50.0, 650.0) }
  match intrusion {
    :rests => {}
    :lifts | :slides_and_lifts => tab.finger_up()
    :is_canceled => tab.cancel_touch()
  }
}

test "whatever another pointer does, a loop places the pin that it would have" {
  intrusion = each(Intrusion.all)
  tab = start_game()
  point(tab, at(500.0, 320.0))
  tab.pointer_down()
  point(tab, at(420.0, 400.0))
  intrude(tab, intrusion)
  for place in [at(500.0, 480.0), at(580.0, 400.0)] { point(tab, place) }
  tab.pointer_up()
  expect rows(tab) == ["1 counterclockwise"]
  expect saved_game(tab).pins[0].place.distance_to(at(500.0, 400.0)) < 1.0
}

test "a pin that's placed or dragged by the fence stands 0.6 m inside it" {
  tab = after_a_look()
  for place in [meters(10.0, 0.2), meters(4.7, 14.5)] { click_yard(tab, place) }
  stroke(tab, [meters(4.7, 14.5), meters(19.9, 14.5)])
  [placed, dragged] = saved_game(tab).pins else panic("there are two pins")
  expect placed.place.y == 30.0 and placed.place.x.is_near(500.0, 1.0)
  expect dragged.place.x == 970.0 and dragged.place.y.is_near(725.0, 1.0)
  press_main_button(tab)
  expect rows(tab) == [
    "1 Stray No eye within 2 m −30",
    "2 Stray No eye within 2 m −30",
    "Whirl A Missed. It spins clockwise. 0",
    "This yard −60 of 100",
  ]
}
