// The yards in a row, with how each has gone and the points so far.
import ../rules/course
import ../rules/game { Game }
import ../rules/trial { yards_with_whirls }
import ../wording

type Standing = read | misread | current | ahead

fn standing_of(round: Int, playing: Game) -> Standing {
  if playing.cards.get(round) is some(marked) {
    return if marked.is_read() { :read } else { :misread }
  }

  if round == playing.round { :current } else { :ahead }
}

pub view Ladder(playing: Game) {
  <div class="ladder">
    if playing.is_trial() {
      <TrialYards playing={playing}/>
    } else {
      <CourseYards playing={playing}/>
    }
    <p class="points"><b>{wording.number(playing.points())}</b> " points"</p>
  </div>
}

view CourseYards(playing: Game) {
  <ol aria-label="Scraps in each yard">
    for round in 0..course.rounds {
      standing = standing_of(round, playing)
      scraps = course.scraps_in(round)
      <li class={standing.name} aria-label="{scraps} scraps, {standing.name}">{scraps}</li>
    }
  </ol>
}

// It goes by the cards alone, so it can't tell whether the yard that's being played is calm.
view TrialYards(playing: Game) {
  done = playing.cards.filter(it => not it.is_calm())

  <div class="tally">
    <ol aria-hidden="true">
      for turn in 0..yards_with_whirls {
        is_read = done.get(turn)?.is_read()
        <li class.read={is_read == true} class.misread={is_read == false}></li>
      }
    </ol>
    <small>"{done.size} of {yards_with_whirls} yards with whirls done"</small>
  </div>
}
