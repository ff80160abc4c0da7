import test_tabs { css, wait }
import ../helpers { open_page, press_main_button, start_game }

with test_tabs

test "a yard can be looked at three times, one look after another" {
  tab = open_page(none)
  tab.click("Start watching")
  for _ in 0..2 {
    wait(7s)
    expect tab.is_disabled("Look again")
    wait(1s)
    tab.click("Look again")
  }

  wait(8s)
  expect tab.is_disabled("Look again")
}

test "asking for a look during one doesn't spend it" {
  tab = start_game()
  wait(2s)
  tab.press("l")
  expect tab.texts(css(".looks small")) == ["2 left"]
}

test "the help holds up the look" {
  tab = start_game()
  wait(2s)
  tab.click("How to play")
  wait(20s)
  tab.click("Back to the yard")
  wait(5s)
  expect tab.is_disabled("Watch the scraps…")
  wait(1s)
  expect tab.is_enabled("Nothing spins here")
}

test "answering during a second look doesn't cost the next yard its first" {
  tab = start_game()
  wait(8s)
  tab.click("Look again")
  wait(1s)
  press_main_button(tab)
  wait(1s)
  press_main_button(tab)
  wait(7s)
  expect tab.is_disabled("Watch the scraps…") and tab.texts(css(".looks small")) == ["2 left"]
}
