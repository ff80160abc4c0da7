import test_tabs { css, wait }
import ../helpers {
  answer, click_yard, eyes_in, head_at, paint_at, paint_for, pin_eye, rows, start_game,
}
import ../rules/course
import ../rules/samples { at, wind_number }
import ../rules/survey { Eye }

with test_tabs

test "every pin and whirl is accounted for, and the points add up over the yards" {
  set_time_limit(120s)
  tab = start_game()
  pin_eye(tab, eyes_in(0)[0], off_by: at(36.0, -48.0))
  answer(tab)
  expect tab.texts(css("h2")) == ["You read the wind"]
  expect rows(tab) == ["1 Whirl A 1.2 m from the eye +72", "This yard 72 of 100"]
  tab.click("Next yard: 240 scraps")

  [missed, found] = eyes_in(1) else panic("the second yard has two whirls")
  click_yard(tab, course.deal(wind_number, 1).weather.bends[0].place)
  pin_eye(tab, Eye { ..found, spin: found.spin.reversed() }, off_by: at(15.0, 0.0))
  answer(tab)
  expect rows(tab) == [
    "1 Stray The wind only bends here −30",
    "2 Whirl B 0.3 m from the eye, wrong spin +25",
    "Whirl A Missed. It spins {missed.spin.label}. 0",
    "This yard −5 of 200",
  ]
  expect tab.texts(css(".points")) == ["67 points"]
  expect tab.texts(css(".ladder .read")) == ["400"] and tab.texts(css(".misread")) == ["240"]
  tab.click("Next yard: 140 scraps")

  wait(8s)
  tab.click("Nothing spins here")
  expect rows(tab) == ["No pins There were only bends and partings. +100", "This yard 100 of 100"]
  expect tab.texts(css(".points")) == ["167 points"]
}

test "the reveal marks the eye where it is, and pins can't be changed after it" {
  tab = start_game()
  eye = eyes_in(0)[0]
  pin_eye(tab, eye, off_by: at(80.0, 0.0))
  wait(8s)
  expect paint_at(tab, eye.place) == :nothing
  answer(tab)
  expect paint_at(tab, eye.place) == paint_for(eye.spin)
  click_yard(tab, eye.place + at(80.0, 0.0))
  expect head_at(tab, eye.place + at(80.0, 0.0)) == paint_for(eye.spin)
  tab.reload()
  expect rows(tab) == ["1 Whirl A 1.6 m from the eye +56", "This yard 56 of 100"]
}
