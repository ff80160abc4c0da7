// The yard that's drawn, which is the one being played unless the player is looking back.
import ../rules/card { Card }
import ../rules/game { deal }
import ../rules/ribbon
import ./play

// An earlier yard that the player has chosen to see again, once the game is over.
var recalled: Size? = none

pub live round = @recalled else (play.game?.round else 0)
live step = play.game?.step_in(@round)
pub live yard = deal(play.number, @round, @step)
pub live ribbons = ribbon.weave(@yard.weather)

// Until the end, the yard that's drawn is the one that the panel names and that pins are marked in.
tested claim if play.game is some(playing) and playing.stage != :finished {
  @round == playing.round
}

// The marking of the yard that shows, once it has been revealed.
pub live card: Card? = play.game?.cards.get(@round)

pub fn look_back(earlier: Size) {
  @recalled = earlier
  Window.scroll_into_view("yard")
}

pub fn stop_looking_back() { @recalled = none }
