import test_tabs { css }
import ../helpers { game_at, resume, saved_game, wind_number }

with test_tabs

test "the main button on a friend's link doesn't throw away the game that's under way" {
  played = game_at(wind_number, 6)
  tab = resume(played)
  tab.visit("/?wind=6")
  tab.click(css(".panel .primary"))
  expect saved_game(tab) == played
}
