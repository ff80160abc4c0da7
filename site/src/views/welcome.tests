import test_tabs { css, wait }
import ../helpers { game_at, game_in, resume, saved_game, wind_number }
import ../rules/game { Stage }

with test_tabs

test "the main button on a friend's link doesn't throw away the game that's under way" {
  played = game_at(wind_number, 6)
  tab = resume(played)
  tab.visit("/?wind=6")
  tab.click(css(".panel .primary"))
  expect saved_game(tab) == played
}

test "at any address, only a button that says Abandon gives up a game that's under way" {
  set_time_limit(120s)
  played = game_in(each(Stage.guessing, :revealed))
  address = each("/", "/?wind=6", "/?wind=gale")
  tab = resume(played)
  tab.visit(address)
  wait(1s)
  labels = tab.texts(css(".panel > button"))
  expect not labels.is_empty()
  for label in labels.filter(it => not it.starts_with("Abandon")) {
    tab.click(label)
    expect saved_game(tab).number == played.number
    expect saved_game(tab).cards.size >= played.cards.size
    tab.visit(address)
  }
}
