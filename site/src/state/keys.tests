import test_tabs { BrowserTab, css, wait }
import ../helpers { eyes_in, head_at, open_page, rows, saved_game, start_game }
import ../rules/samples { at }

with test_tabs

fn aim_along(tab: BrowserTab, distance: F64, backward: Str, forward: Str) {
  for _ in 0..(distance.abs() / 25.0).round().to_int_clamped() {
    tab.press(if distance < 0.0 { backward } else { forward })
  }
}

test "the keyboard alone can win a yard and go on" {
  set_time_limit(120s)
  tab = start_game()
  eye = eyes_in(0)[0]
  aim_along(tab, eye.place.x - 500.0, "left", "right")
  aim_along(tab, eye.place.y - 500.0, "up", "down")
  if eye.spin == :counterclockwise { tab.press("s") }
  tab.press("p")
  tab.press("r")
  expect tab.texts(css("h2")) == ["400 scraps"]
  wait(8s)
  tab.press("l")
  expect tab.texts(css(".looks small")) == ["1 left"]
  tab.press("r")
  expect tab.texts(css("h2")) == ["Dead center"]
  wait(1s)
  tab.press("enter")
  expect tab.texts(css("h2")) == ["240 scraps"]
}

test "keys reverse and remove the pin that's aimed at, once however long they're held" {
  tab = start_game()
  wait(8s)
  tab.press("s")
  tab.key_down("p")
  tab.key_repeat("p")
  tab.key_up("p")
  expect head_at(tab, at(500.0, 500.0)) == :teal
  tab.press("p")
  expect rows(tab) == ["1 clockwise"]
  aim_along(tab, 75.0, "left", "right")
  tab.press("x")
  expect rows(tab).size == 1
  aim_along(tab, -75.0, "left", "right")
  tab.press("x")
  expect rows(tab).is_empty()
}

fn tab_to(tab: BrowserTab, target: Str) {
  for _ in 0..30 {
    if tab.is_focused(target) { return }
    tab.press("tab")
  }

  panic("the Tab key doesn't reach {target}")
}

test "the keyboard alone can start a trial, play it to its end, and look back" {
  set_time_limit(240s)
  tab = open_page(none)
  tab_to(tab, "Find your limit")
  tab.press("enter")
  tab.press("p")
  expect rows(tab) == ["1 clockwise"]
  while saved_game(tab).stage != :finished {
    wait(8s)
    tab.press("r")
    wait(1s)
    tab.press("enter")
  }

  expect tab.texts(css("h2")) == ["No limit yet"]
  tab_to(tab, css(".gallery button:first-child"))
  tab.press("enter")
  expect tab.is_visible("Yard 1 was at step 5 (50 scraps).")
}

test "README.md's first yard goes as it says" {
  tab = start_game()
  for _ in 0..11 { tab.press("left") }
  for _ in 0..9 { tab.press("down") }
  tab.press("p")
  wait(8s)
  tab.click("Reveal the wind")
  expect tab.texts(css("h2")) == ["Dead center"] and rows(tab).last() == "This yard 100 of 100"
}
