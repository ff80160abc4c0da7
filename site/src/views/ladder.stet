// The eight yards in a row, by their scraps, with how each has gone and the points so far.
import ../rules/course
import ../rules/game { Game }
import ../wording

type Standing = read | misread | current | ahead

fn standing_of(round: Int, playing: Game) -> Standing {
  if playing.cards.get(round) is some(marked) {
    return if marked.is_read() { :read } else { :misread }
  }

  if round == playing.round { :current } else { :ahead }
}

pub view Ladder(playing: Game) {
  <div class="ladder">
    <ol aria-label="Scraps in each yard">
      for round in 0..course.rounds {
        standing = standing_of(round, playing)
        scraps = course.scraps_in(round)
        <li class={standing.name} aria-label="{scraps} scraps, {standing.name}">{scraps}</li>
      }
    </ol>
    <p class="points"><b>{wording.number(playing.points())}</b> " points"</p>
  </div>
}
