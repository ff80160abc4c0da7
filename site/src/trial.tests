// These play trials on the page.
import json
import test_tabs { BrowserTab, css, wait }
import ./helpers {
  answer, click_yard, load, load_text, main_button, open_page, pin_eye, press_main_button, rows,
  saved_game, start_game, weather_in,
}
import ./rules/game { Game }
import ./rules/samples {
  at, at_last_yard, game_at, game_in, old_save, trial_after, trial_number, wind_number,
}

with test_tabs

fn heading(tab: BrowserTab) -> Text { tab.texts(css("hgroup")).join("") }

fn past_trials(tab: BrowserTab) -> List<Text> { tab.texts(css(".past li")) }

fn read_yard(tab: BrowserTab) {
  for eye in weather_in(tab).eyes { pin_eye(tab, eye) }
  answer(tab)
}

test "a trial that's all read climbs to the last step, and leaves the game's best alone" {
  set_time_limit(240s)
  tab = open_page(trial_after(""))
  tab.store(:local, "fewest-scraps", "80")
  var seen = List<Text>(), buttons = List<Text>()
  for _ in 0..13 {
    seen.push("{heading(tab)} | {tab.texts(css(".tally"))[0]}")
    read_yard(tab)
    buttons.append(tab.texts(main_button()))
    press_main_button(tab)
  }

  expect seen.map(it => it.replace(" of 12 yards with whirls done", "")) == [
    "Yard 1 · Step 5 of 11 50 scraps | 0",
    "Yard 2 · Step 6 of 11 30 scraps | 1",
    "Yard 3 · Step 7 of 11 20 scraps | 2",
    "Yard 4 · Step 8 of 11 12 scraps | 3",
    "Yard 5 · Step 9 of 11 12 scraps, shown three quarters as long | 4",
    "Yard 6 · Step 10 of 11 12 scraps, shown half as long | 5",
    "Yard 7 · Step 11 of 11 12 scraps, shown a third as long | 6",
    "Yard 8 · Step 11 of 11 12 scraps, shown a third as long | 7",
    "Yard 9 · Step 11 of 11 12 scraps, shown a third as long | 8",
    "Yard 10 · Step 11 of 11 12 scraps, shown a third as long | 9",
    "Yard 11 · Step 11 of 11 12 scraps, shown a third as long | 9",
    "Yard 12 · Step 11 of 11 12 scraps, shown a third as long | 10",
    "Yard 13 · Step 11 of 11 12 scraps, shown a third as long | 11",
  ]
  expect buttons[..6].all(it => it == "Next yard: a step harder")
  expect buttons[6..12].all(it => it == "Next yard: the same step")
    and buttons[12] == "See your limit"
  expect heading(tab)
    == "2,800 of 2,800 points Your limit is step 11 12 scraps, shown a third as long"
  expect tab.stored(:local, "fewest-scraps") == "80" and not tab.is_visible("Copy a challenge")
  expect past_trials(tab) == ["Step 11"]
}

// Trial 10 begins with a calm yard, and the helpers' trial with two whirls.
test "until its reveal, the page is the same for a calm yard as for any other" {
  [calm, whirling] =
    [10, trial_number].map(number => open_page(Game.new_trial(number))) else panic("two tabs")
  expect weather_in(calm).eyes.is_empty() and not weather_in(whirling).eyes.is_empty()
  expect calm.screen() == whirling.screen()
  for tab in [calm, whirling] { tab.click("Nothing spins here") }
  expect calm.is_visible("Next yard: the same step")
    and whirling.is_visible("Next yard: a step easier")
  expect calm.is_visible("0 of 12 yards with whirls done")
  expect whirling.is_visible("1 of 12 yards with whirls done")
}

test "a trial that's started after a link's game outlasts a reload and another link" {
  set_time_limit(120s)
  tab = open_page(game_in(:finished))
  tab.click("Find your limit")
  while saved_game(tab).cards.all(it => it.whirls == 0) {
    read_yard(tab)
    press_main_button(tab)
  }

  for x in [200.0, 600.0] { click_yard(tab, at(x, 500.0)) }
  before = saved_game(tab)
  tab.reload()
  expect heading(tab).ends_with("Step 6 of 11 30 scraps") and rows(tab).size == 2
  expect tab.texts(css(".looks small")) == ["2 left"]

  // Even a link that has the trial's own number is to a course.
  for number in [6, before.number] {
    tab.visit("/?wind={number}")
    expect tab.is_visible("You have a trial under way in this tab, at yard {before.round + 1}.")
    tab.click("Back to your trial")
    expect saved_game(tab) == before and rows(tab).size == 2
  }

  tab.visit("/?wind=6")
  tab.click("Abandon it and play this link")
  expect heading(tab) == "Yard 1 of 8 400 scraps" and saved_game(tab).number == 6
}

test "a trial can be started from a link's first screen, and abandoned for the first screen" {
  tab = open_page(game_in(:finished))
  tab.visit("/?wind=6")
  tab.click("Find your limit")
  tab.reload()
  expect heading(tab) == "Yard 1 · Step 5 of 11 50 scraps"
  tab.click("How to play")
  tab.click("Abandon this trial")
  expect tab.is_visible("Start watching") and tab.is_visible("Find your limit")
}

test "the end of a trial offers another, and the game" {
  (label, begun) = each(
    ("Find your limit", "Yard 1 · Step 5 of 11 50 scraps"),
    ("Play the eight yards", "Yard 1 of 8 400 scraps"),
  )

  tab = open_page(trial_after("RRRRMMMMRMRM"))
  expect tab.texts(css("h2")) == ["Your limit is step 5 50 scraps"]
  tab.click(label)
  expect heading(tab) == begun
}

test "a saved trial whose step or marking has been altered is set aside" {
  (was, now) = each(("[5,6,7]", "[5,6,11]"), (`"points":200`, `"points":300`))
  tab = open_page(trial_after("RR"))
  expect heading(tab) == "Yard 3 · Step 7 of 11 20 scraps"
  load_text(tab, json.encode(saved_game(tab)).replace(was, now), "/")
  expect tab.is_visible("Start watching") and tab.stored_keys(:local).is_empty()
}

test "a game that was saved before there were trials goes on from its fourth yard" {
  tab = start_game()
  load_text(tab, old_save, "/?wind=5")
  expect heading(tab) == "Yard 4 of 8 80 scraps" and rows(tab) == ["1 counterclockwise"]
  answer(tab)
  tab.click("Next yard: 50 scraps")
  expect tab.texts(css(".points")) == ["500 points"]
}

// These trials go on to a last yard with no pins, so each has one more M.
const to_step_9 = "RRRRRMRMMMM"
const to_step_6 = "RRMRMMRMMRM"
const to_no_limit = "MMMMMMMMMMM"

fn see_end(tab: BrowserTab) {
  wait(1s)
  tab.click("See your limit")
}

test "the record has the last ten trials that were finished, and the best however old" {
  set_time_limit(240s)
  tab = open_page(at_last_yard(to_step_9, 1))
  tab.click("Nothing spins here")
  for number in 2..=11 {
    load(tab, at_last_yard(to_step_6, number))
    tab.click("Nothing spins here")
  }

  see_end(tab)
  best = "Your best limit is step 9 (12 scraps, shown three quarters as long)."
  expect past_trials(tab) == List.filled(10, "Step 6") and tab.is_visible(best)

  recorded = tab.stored(:local, "trials")
  load(tab, at_last_yard("RRRRRRRRRRR", 12))
  tab.click("How to play")
  tab.click("Abandon this trial")
  expect tab.stored(:local, "trials") == recorded and tab.has_text(css(".panel"), best)
  expect tab.stored(:local, "fewest-scraps") is none
}

test "a trial is recorded at its last reveal, and no reload or copy of its tab adds it again" {
  set_time_limit(120s)
  played = at_last_yard(to_no_limit, 1)
  (tab, duplicate) = (open_page(played), open_page(played))
  expect tab.stored(:local, "trials") is none
  tab.click("Nothing spins here")
  recorded = tab.stored(:local, "trials")
  tab.reload()
  duplicate.click("Nothing spins here")
  see_end(tab)
  tab.reload()
  expect past_trials(tab) == ["No limit yet"] and tab.stored(:local, "trials") == recorded
  expect tab.count(css(".best")) == 0
}

test "a trial that has been recorded can't be abandoned, but a link still offers its end" {
  set_time_limit(120s)
  tab = open_page(at_last_yard(to_step_6, 1))
  tab.click("Nothing spins here")
  tab.click("How to play")
  expect tab.is_visible("Back to the yard") and not tab.is_visible("Abandon this trial")
  tab.visit("/?wind=6")
  expect tab.is_visible("Skip that and play this link")
  tab.click("Back to your trial")
  see_end(tab)
  tab.visit("/?wind=6")
  expect tab.is_visible("Start watching")
}

test "trials in two tabs are both recorded, whichever ends first" {
  set_time_limit(120s)
  (better, worse) = (open_page(at_last_yard(to_step_9, 1)), open_page(at_last_yard(to_step_6, 2)))
  (order, listed) = each(([better, worse], "Step 6, Step 9"), ([worse, better], "Step 9, Step 6"))
  for tab in order { tab.click("Nothing spins here") }
  for tab in order {
    see_end(tab)
    expect past_trials(tab).join(", ") == listed and tab.has_text(css(".best"), "step 9")
  }
}

test "a trial adds to a record that another tab has saved unheard" {
  tab = open_page(at_last_yard(to_step_6, 1))
  tab.store(:local, "trials", `{"recent": [{"number": 2, "limit": 8}], "best": 8}`, is_heard: false)
  tab.click("Nothing spins here")
  see_end(tab)
  expect past_trials(tab) == ["Step 6", "Step 8"]
}

test "a damaged record of trials isn't shown, and gives way to a real one" {
  set_time_limit(120s)
  tab = open_page(none)
  tab.store(:local, "trials", each("gale", `{"recent": [], "best": 11}`))
  tab.reload()
  expect not tab.has_text(css(".panel"), "Your best limit")
  load(tab, at_last_yard(to_step_6, 1))
  tab.click("Nothing spins here")
  see_end(tab)
  expect past_trials(tab) == ["Step 6"] and tab.is_visible("Your best limit is step 6 (30 scraps).")
}

test "a game's last reveal leaves the record of trials alone" {
  tab = open_page(game_at(wind_number, 7))
  pin_eye(tab, weather_in(tab).eyes[0])
  press_main_button(tab)
  expect tab.stored_keys(:local) == ["fewest-scraps"]
}

test "random clicks and keys break nothing in a trial, or at its end" {
  set_time_limit(240s)
  open_page(trial_after(each("RRRRR", "RRRRMMMMRMRM"))).run_random_steps(30)
}
