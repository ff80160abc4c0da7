import test_tabs { css, wait }
import ../helpers { open_page, press_main_button, rows, saved_game }
import ../rules/game { Stage }
import ../rules/samples { game_at, game_in, wind_number }

with test_tabs

test "the main button on a friend's link doesn't throw away the game that's under way" {
  played = game_at(wind_number, 6)
  tab = open_page(played)
  tab.visit("/?wind=6")
  press_main_button(tab)
  expect saved_game(tab) == played
}

test "at any address, only a button that says Abandon gives up a game that's under way" {
  set_time_limit(120s)
  played = game_in(each(Stage.guessing, :revealed))
  address = each("/", "/?wind=6", "/?wind=gale")
  tab = open_page(played)
  tab.visit(address)
  wait(1s)
  labels = tab.texts(css(".panel > button, .onward button"))
  expect not labels.is_empty()
  for label in labels.filter(it => not it.starts_with("Abandon")) {
    tab.click(label)
    expect saved_game(tab).number == played.number
    expect saved_game(tab).cards.size >= played.cards.size
    tab.visit(address)
  }
}

test "someone with a game under way can go back to it, or give it up for the link" {
  tab = open_page(game_in(:guessing))
  tab.visit("/?wind=6")
  expect tab.is_visible("You have another game under way in this tab, at yard 8.")
  tab.click("Back to your game")
  expect tab.texts(css("h2")) == ["12 scraps"] and rows(tab).size == 2
  tab.visit("/?wind=6")
  tab.click("Abandon it and play this link")
  expect tab.texts(css("h2")) == ["400 scraps"] and saved_game(tab).number == 6
}

test "a game that's over doesn't hold up a link" {
  tab = open_page(game_in(:finished))
  tab.visit("/?wind=6")
  tab.click("Start watching")
  expect saved_game(tab).number == 6
}
