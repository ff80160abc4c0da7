import test_tabs { css, wait }
import ../helpers {
  click_yard, heading, load_text, open_page, press_main_button, read_yard, rows, saved_game,
  start_game,
}
import ../rules/game { Stage }
import ../rules/samples { at, game_at, game_in, wind_number }

with test_tabs

test "the main button on a friend's link doesn't throw away the game that's under way" {
  played = game_at(wind_number, 6)
  tab = open_page(played)
  tab.visit("/?wind=6")
  press_main_button(tab)
  expect saved_game(tab) == played
}

test "at any address, only a button that says Abandon gives up a game that's under way" {
  set_time_limit(120s)
  played = game_in(each(Stage.guessing, :revealed))
  address = each("/", "/?wind=6", "/?wind=gale")
  tab = open_page(played)
  tab.visit(address)
  wait(1s)
  labels = tab.texts(css(".panel > button, .onward button"))
  expect not labels.is_empty()
  for label in labels.filter(it => not it.starts_with("Abandon")) {
    tab.click(label)
    expect saved_game(tab).number == played.number
    expect saved_game(tab).cards.size >= played.cards.size
    tab.visit(address)
  }
}

test "someone with a game under way can go back to it, or give it up for the link" {
  tab = open_page(game_in(:guessing))
  tab.visit("/?wind=6")
  expect tab.is_visible("You have another game under way in this tab, at yard 8.")
  tab.click("Back to your game")
  expect tab.texts(css("h2")) == ["12 scraps"] and rows(tab).size == 2
  tab.visit("/?wind=6")
  tab.click("Abandon it and play this link")
  expect tab.texts(css("h2")) == ["400 scraps"] and saved_game(tab).number == 6
}

test "a game that's over doesn't hold up a link" {
  tab = open_page(game_in(:finished))
  tab.visit("/?wind=6")
  tab.click("Start watching")
  expect saved_game(tab).number == 6
}

test "a trial that's started after a link's game outlasts a reload and another link" {
  set_time_limit(120s)
  tab = open_page(game_in(:finished))
  tab.click("Find your limit")
  while saved_game(tab).cards.all(it => it.whirls == 0) {
    read_yard(tab)
    press_main_button(tab)
  }

  for x in [200.0, 600.0] { click_yard(tab, at(x, 500.0)) }
  before = saved_game(tab)
  tab.reload()
  expect heading(tab).ends_with("Step 6 of 11 30 scraps") and rows(tab).size == 2
  expect tab.texts(css(".looks small")) == ["2 left"]

  // Even a link that has the trial's own number is to a course.
  for number in [6, before.number] {
    tab.visit("/?wind={number}")
    expect tab.is_visible("You have a trial under way in this tab, at yard {before.round + 1}.")
    tab.click("Back to your trial")
    expect saved_game(tab) == before and rows(tab).size == 2
  }

  tab.visit("/?wind=6")
  tab.click("Abandon it and play this link")
  expect heading(tab) == "Yard 1 of 8 400 scraps" and saved_game(tab).number == 6
}

test "a trial can be started from a link's first screen, and abandoned for the first screen" {
  tab = open_page(game_in(:finished))
  tab.visit("/?wind=6")
  tab.click("Find your limit")
  tab.reload()
  expect heading(tab) == "Yard 1 · Step 5 of 11 50 scraps"
  tab.click("How to play")
  tab.click("Abandon this trial")
  expect tab.is_visible("Start watching") and tab.is_visible("Find your limit")
}

test "a broken link or a damaged save still gives a game" {
  tab = start_game()
  number = each("0", "gale", "99999999999999999999")
  load_text(tab, `{"number": 5, "round": 7}`, "/?wind={number}")
  expect not tab.has_text(css(".panel"), "This link")
  tab.click("Start watching")
  expect tab.texts(css("h2")) == ["400 scraps"]
}

test "the last number that a link can have is 999999" {
  (number, is_link) = each((999_999, true), (1_000_000, false))
  tab = open_page(none, address: "/?wind={number}")
  sentence = "This link deals the same yards that its sender played."
  expect tab.has_text(css(".panel"), sentence) == is_link
  tab.click("Start watching")
  expect heading(tab) == "Yard 1 of 8 400 scraps" and (saved_game(tab).number == 999_999) == is_link
}
