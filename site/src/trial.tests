// These play trials on the page.
import test_tabs { css }
import ./helpers {
  heading, main_button, open_page, past_trials, press_main_button, read_yard, weather_in,
}
import ./rules/game { Game }
import ./rules/samples { trial_after, trial_number }

with test_tabs

test "a trial that's all read climbs to the last step, and leaves the game's best alone" {
  set_time_limit(240s)
  tab = open_page(trial_after(""))
  tab.store(:local, "fewest-scraps", "80")
  var seen = List<Text>(), buttons = List<Text>()
  for _ in 0..13 {
    seen.push("{heading(tab)} | {tab.texts(css(".tally"))[0]}")
    read_yard(tab)
    buttons.append(tab.texts(main_button()))
    press_main_button(tab)
  }

  expect seen.map(it => it.replace(" of 12 yards with whirls done", "")) == [
    "Yard 1 · Step 5 of 11 50 scraps | 0",
    "Yard 2 · Step 6 of 11 30 scraps | 1",
    "Yard 3 · Step 7 of 11 20 scraps | 2",
    "Yard 4 · Step 8 of 11 12 scraps | 3",
    "Yard 5 · Step 9 of 11 12 scraps, shown three quarters as long | 4",
    "Yard 6 · Step 10 of 11 12 scraps, shown half as long | 5",
    "Yard 7 · Step 11 of 11 12 scraps, shown a third as long | 6",
    "Yard 8 · Step 11 of 11 12 scraps, shown a third as long | 7",
    "Yard 9 · Step 11 of 11 12 scraps, shown a third as long | 8",
    "Yard 10 · Step 11 of 11 12 scraps, shown a third as long | 9",
    "Yard 11 · Step 11 of 11 12 scraps, shown a third as long | 9",
    "Yard 12 · Step 11 of 11 12 scraps, shown a third as long | 10",
    "Yard 13 · Step 11 of 11 12 scraps, shown a third as long | 11",
  ]
  expect buttons[..6].all(it => it == "Next yard: a step harder")
  expect buttons[6..12].all(it => it == "Next yard: the same step")
    and buttons[12] == "See your limit"
  expect heading(tab)
    == "2,800 of 2,800 points Your limit is step 11 12 scraps, shown a third as long"
  expect tab.stored(:local, "fewest-scraps") == "80" and not tab.is_visible("Copy a challenge")
  expect past_trials(tab) == ["Step 11"]
}

// Trial 10 begins with a calm yard, and the helpers' trial with two whirls.
test "until its reveal, the page is the same for a calm yard as for any other" {
  [calm, whirling] =
    [10, trial_number].map(number => open_page(Game.new_trial(number))) else panic("two tabs")
  expect weather_in(calm).eyes.is_empty() and not weather_in(whirling).eyes.is_empty()
  expect calm.screen() == whirling.screen()
  for tab in [calm, whirling] { tab.click("Nothing spins here") }
  expect calm.is_visible("Next yard: the same step")
    and whirling.is_visible("Next yard: a step easier")
  expect calm.is_visible("0 of 12 yards with whirls done")
  expect whirling.is_visible("1 of 12 yards with whirls done")
}

test "the end of a trial offers another, and the game" {
  (label, begun) = each(
    ("Find your limit", "Yard 1 · Step 5 of 11 50 scraps"),
    ("Play the eight yards", "Yard 1 of 8 400 scraps"),
  )

  tab = open_page(trial_after("RRRRMMMMRMRM"))
  expect tab.texts(css("h2")) == ["Your limit is step 5 50 scraps"]
  tab.click(label)
  expect heading(tab) == begun
}
