// These start, save, reload and abandon games and trials.
import json
import test_tabs { css, open_tab, wait }
import ../helpers {
  answer, click_yard, eyes_in, heading, load_text, open_page, pin_eye, rows, saved_game, start_game,
}
import ../rules/samples { at, old_save, trial_after }

with test_tabs

test "without a link, each tab is dealt a course of its own" {
  (first, second) = (open_tab("/"), open_tab("/"))
  first.click("Start watching")
  second.click("Start watching")
  expect saved_game(first).number != saved_game(second).number
}

test "a reload keeps the pins, and gives no looks back" {
  tab = start_game()
  click_yard(tab, at(200.0, 200.0))
  tab.reload()
  expect rows(tab) == ["1 clockwise"] and tab.texts(css(".looks small")) == ["2 left"]
}

test "a game that's abandoned during a look leads to the first screen, and then a whole new one" {
  tab = start_game()
  click_yard(tab, at(300.0, 300.0))
  wait(5s)
  tab.click("How to play")
  tab.click("Abandon this game")
  expect tab.is_focused("Start watching") and not tab.address().contains("wind")
  tab.click("Start watching")
  wait(7s)
  expect rows(tab).is_empty() and tab.is_disabled("Watch the scraps…")
  expect tab.texts(css(".looks small")) == ["2 left"]
}

test "an abandoned game doesn't come back with a reload" {
  tab = start_game()
  tab.click("How to play")
  tab.click("Abandon this game")
  tab.reload()
  expect tab.is_visible("Start watching")
}

test "the game can be played when the browser won't save it" {
  tab = open_page(none)
  tab.set_storage_full(true)
  tab.click("Start watching")
  click_yard(tab, at(300.0, 300.0))
  expect rows(tab) == ["1 clockwise"]
  answer(tab)
  expect tab.is_visible("Next yard: 240 scraps")
}

test "a game that was saved before there were trials goes on from its fourth yard" {
  tab = start_game()
  load_text(tab, old_save, "/?wind=5")
  expect heading(tab) == "Yard 4 of 8 80 scraps" and rows(tab) == ["1 counterclockwise"]
  answer(tab)
  tab.click("Next yard: 50 scraps")
  expect tab.texts(css(".points")) == ["500 points"]
}

test "a saved card that claims a whirl which its yard lacks isn't shown" {
  tab = start_game()
  pin_eye(tab, eyes_in(0)[0])
  answer(tab)
  tab.reload()
  expect rows(tab) == ["1 Whirl A 0.0 m from the eye +100", "This yard 100 of 100"]
  text = tab.stored(:session, "game") else panic("the game wasn't saved")
  load_text(tab, text.replace(`"whirl":0`, `"whirl":2`), "/?wind=5")
  expect rows(tab).is_empty()
  tab.click("Start watching")
  expect tab.texts(css("h2")) == ["400 scraps"] and tab.texts(css(".points")) == ["0 points"]
}

test "a saved trial whose step or marking has been altered is set aside" {
  (was, now) = each(("[5,6,7]", "[5,6,11]"), (`"points":200`, `"points":300`))
  tab = open_page(trial_after("RR"))
  expect heading(tab) == "Yard 3 · Step 7 of 11 20 scraps"
  load_text(tab, json.encode(saved_game(tab)).replace(was, now), "/")
  expect tab.is_visible("Start watching") and tab.stored_keys(:local).is_empty()
}
