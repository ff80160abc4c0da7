// These keep the game's best and the history of trials, over many games and tabs.
import test_tabs { BrowserTab, css, wait }
import ../helpers {
  answer, eyes_in, load, open_page, past_trials, pin_eye, press_main_button, start_game, weather_in,
}
import ../rules/samples { at_last_yard, game_at, wind_number }

with test_tabs

test "a worse game leaves the best alone" {
  tab = start_game()
  tab.store(:local, "fewest-scraps", "30")
  pin_eye(tab, eyes_in(0)[0])
  answer(tab)
  tab.visit("/?wind=6")
  expect tab.has_text(css(".panel"), "Your best is 30.")
}

test "tabs that play at once keep the best of their results, whichever answers last" {
  set_time_limit(120s)
  (better, worse) = (open_page(game_at(wind_number, 7)), open_page(game_at(wind_number, 6)))
  pin_eye(better, eyes_in(7)[0])
  pin_eye(worse, eyes_in(6)[0])
  for tab in each([better, worse], [worse, better]) { press_main_button(tab) }
  expect worse.texts(css("h2")) == ["Dead center"]
    and worse.texts(css(".ladder .read")) == ["140", "20"]
  expect worse.stored(:local, "fewest-scraps") == "12"
}

test "a best that no game could set isn't shown, and gives way to a real one" {
  set_time_limit(120s)
  tab = start_game()
  tab.store(:local, "fewest-scraps", each("-4", "13", "gale"))
  tab.visit("/?wind=6")
  expect tab.has_text(css(".panel"), "How few do you need? This link")
  tab.visit("/?wind=5")
  pin_eye(tab, eyes_in(0)[0])
  answer(tab)
  tab.visit("/?wind=6")
  expect tab.has_text(css(".panel"), "How few do you need? Your best is 400. This link")
}

// These trials go on to a last yard with no pins, so each has one more M.
const to_step_9 = "RRRRRMRMMMM"
const to_step_6 = "RRMRMMRMMRM"
const to_no_limit = "MMMMMMMMMMM"

fn see_end(tab: BrowserTab) {
  wait(1s)
  tab.click("See your limit")
}

test "the history has the last ten trials that were finished, and the best however old" {
  set_time_limit(240s)
  tab = open_page(at_last_yard(to_step_9, 1))
  tab.click("Nothing spins here")
  for number in 2..=11 {
    load(tab, at_last_yard(to_step_6, number))
    tab.click("Nothing spins here")
  }

  see_end(tab)
  best = "Your best limit is step 9 (12 scraps, shown three quarters as long)."
  expect past_trials(tab) == List.filled(10, "Step 6") and tab.is_visible(best)

  recorded = tab.stored(:local, "trials")
  load(tab, at_last_yard("RRRRRRRRRRR", 12))
  tab.click("How to play")
  tab.click("Abandon this trial")
  expect tab.stored(:local, "trials") == recorded and tab.has_text(css(".panel"), best)
  expect tab.stored(:local, "fewest-scraps") is none
}

test "a trial is recorded at its last reveal, and no reload or copy of its tab adds it again" {
  set_time_limit(120s)
  played = at_last_yard(to_no_limit, 1)
  (tab, duplicate) = (open_page(played), open_page(played))
  expect tab.stored(:local, "trials") is none
  tab.click("Nothing spins here")
  recorded = tab.stored(:local, "trials")
  tab.reload()
  duplicate.click("Nothing spins here")
  see_end(tab)
  tab.reload()
  expect past_trials(tab) == ["No limit yet"] and tab.stored(:local, "trials") == recorded
  expect tab.count(css(".best")) == 0
}

test "a trial that has been recorded can't be abandoned, but a link still offers its end" {
  set_time_limit(120s)
  tab = open_page(at_last_yard(to_step_6, 1))
  tab.click("Nothing spins here")
  tab.click("How to play")
  expect tab.is_visible("Back to the yard") and not tab.is_visible("Abandon this trial")
  tab.visit("/?wind=6")
  expect tab.is_visible("Skip that and play this link")
  tab.click("Back to your trial")
  see_end(tab)
  tab.visit("/?wind=6")
  expect tab.is_visible("Start watching")
}

test "trials in two tabs are both recorded, whichever ends first" {
  set_time_limit(120s)
  (better, worse) = (open_page(at_last_yard(to_step_9, 1)), open_page(at_last_yard(to_step_6, 2)))
  (order, listed) = each(([better, worse], "Step 6, Step 9"), ([worse, better], "Step 9, Step 6"))
  for tab in order { tab.click("Nothing spins here") }
  for tab in order {
    see_end(tab)
    expect past_trials(tab).join(", ") == listed and tab.has_text(css(".best"), "step 9")
  }
}

test "a trial adds to a history that another tab has saved unheard" {
  tab = open_page(at_last_yard(to_step_6, 1))
  tab.store(:local, "trials", `{"recent": [{"number": 2, "limit": 8}], "best": 8}`, is_heard: false)
  tab.click("Nothing spins here")
  see_end(tab)
  expect past_trials(tab) == ["Step 6", "Step 8"]
}

test "a damaged history of trials isn't shown, and gives way to a real one" {
  set_time_limit(120s)
  tab = open_page(none)
  tab.store(:local, "trials", each("gale", `{"recent": [], "best": 11}`))
  tab.reload()
  expect not tab.has_text(css(".panel"), "Your best limit")
  load(tab, at_last_yard(to_step_6, 1))
  tab.click("Nothing spins here")
  see_end(tab)
  expect past_trials(tab) == ["Step 6"] and tab.is_visible("Your best limit is step 6 (30 scraps).")
}

test "a game's last reveal leaves the history of trials alone" {
  tab = open_page(game_at(wind_number, 7))
  pin_eye(tab, weather_in(tab).eyes[0])
  press_main_button(tab)
  expect tab.stored_keys(:local) == ["fewest-scraps"]
}
