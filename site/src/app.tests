import test_tabs { css, open_tab, wait }
import ./helpers { answer, click_yard, open_page, rows, saved_game, start_game }
import ./rules/samples { at }

with test_tabs

test "a yard can be looked at three times, one look after another" {
  tab = open_page(none)
  tab.click("Start watching")
  for _ in 0..2 {
    wait(7s)
    expect tab.is_disabled("Look again")
    wait(1s)
    tab.click("Look again")
  }

  wait(8s)
  expect tab.is_disabled("Look again")
}

test "without a link, each tab is dealt a course of its own" {
  (first, second) = (open_tab("/"), open_tab("/"))
  first.click("Start watching")
  second.click("Start watching")
  expect saved_game(first).number != saved_game(second).number
}

test "the help holds up the look" {
  tab = start_game()
  wait(2s)
  tab.click("How to play")
  wait(20s)
  tab.click("Back to the yard")
  wait(5s)
  expect tab.is_disabled("Watch the scraps…")
  wait(1s)
  expect tab.is_enabled("Nothing spins here")
}

test "a game that's abandoned during a look leads to the first screen, and then a whole new one" {
  tab = start_game()
  click_yard(tab, at(300.0, 300.0))
  wait(5s)
  tab.click("How to play")
  tab.click("Abandon this game")
  expect tab.is_focused("Start watching") and not tab.address().contains("wind")
  tab.click("Start watching")
  wait(7s)
  expect rows(tab).is_empty() and tab.is_disabled("Watch the scraps…")
  expect tab.texts(css(".looks small")) == ["2 left"]
}

test "an abandoned game doesn't come back with a reload" {
  tab = start_game()
  tab.click("How to play")
  tab.click("Abandon this game")
  tab.reload()
  expect tab.is_visible("Start watching")
}

test "random clicks and keys break nothing" {
  set_time_limit(120s)
  start_game().run_random_steps(60)
}

test "the sound stays off after a reload" {
  tab = start_game()
  tab.click("Turn the sound off")
  tab.reload()
  tab.click("Turn the sound on")
  expect tab.is_visible("Turn the sound off")
}

test "the game can be played when the browser won't save it" {
  tab = open_page(none)
  tab.set_storage_full(true)
  tab.click("Start watching")
  click_yard(tab, at(300.0, 300.0))
  expect rows(tab) == ["1 clockwise"]
  answer(tab)
  expect tab.is_visible("Next yard: 240 scraps")
}
