// How the page puts results into words.
import ./rules/card { Card, Mark }
import ./rules/course
import ./rules/game { Game }
import ./rules/slips { Stray }
import ./rules/trial { Step }
import ./rules/weather { Weather }

pub fn whirl_name(whirl: Int) -> Text { "Whirl {Char(u8('A' + whirl))}" }

pub fn signed(points: Int) -> Text {
  if points > 0 { "+{points}" } else { number(points) }
}

pub fn number(points: Int) -> Text {
  if points < 0 { "−{(-points).with_commas()}" } else { points.with_commas() }
}

pub fn verdict(marked: Card) -> Str {
  claimed = marked.marks.count(mark => mark.hit is not none)
  if marked.is_calm() {
    return if marked.is_read() { "Right, nothing spins" } else { "Nothing was spinning" }
  }

  if marked.points == marked.possible_points() { return "Dead center" }
  if marked.is_read() { return "You read the wind" }
  if claimed == 0 { return "The wind kept its secret" }
  if claimed < marked.whirls { return "You found part of it" }
  if marked.marks.size > claimed { "A pin too many" } else { "Right place, wrong spin" }
}

// How a pin did, as a few words and then the reason.
pub fn fate(mark: Mark, shown: Weather) -> (Text, Text) {
  hit = mark.hit else return ("Stray", stray_reason(slips.kind_of_stray(mark.pin, shown)))
  distance = "{hit.decimeters / 10}.{hit.decimeters % 10} m from the eye"
  (whirl_name(hit.whirl), if hit.is_spin_right { distance } else { "{distance}, wrong spin" })
}

table stray_reason(kind: Stray) -> Str {
  :second_pin   => "Another pin has that whirl"
  :at_bend      => "The wind only bends here"
  :at_parting   => "Winds meet and part here"
  :near_nothing => "No eye within 2 m"
}

pub fn noun(played: Game) -> Str {
  if played.is_trial() { "trial" } else { "game" }
}

pub fn yard_title(playing: Game) -> Text {
  step = playing.step_in(playing.round) else return "Yard {playing.round + 1} of {course.rounds}"

  // How many yards a trial has would tell how many are calm.
  "Yard {playing.round + 1} · Step {step} of {trial.last_step}"
}

// What there is to go on in a yard.
pub fn evidence_in(played: Game, round: Size) -> Text {
  evidence_at(played.step_in(round) else return "{course.scraps_in(round)} scraps")
}

pub fn evidence_at(step: Step) -> Text {
  scraps = "{trial.scraps_at(step)} scraps"
  match trial.glimpse_at(step) {
    :whole => scraps
    :three_quarters => "{scraps}, shown three quarters as long"
    :half => "{scraps}, shown half as long"
    :third => "{scraps}, shown a third as long"
  }
}

pub fn step_name(step: Step) -> Text { "step {step} ({evidence_at(step)})" }

// Where the button after a reveal leads.
pub fn way_on(playing: Game, marked: Card) -> Text {
  if playing.is_complete() {
    return if playing.is_trial() { "See your limit" } else { "See how little you need" }
  }

  step = playing.step_in(playing.round)
    else return "Next yard: {course.scraps_in(playing.round + 1)} scraps"
  next = trial.step_after(step, marked)
  if next == step { return "Next yard: the same step" }
  if next > step { "Next yard: a step harder" } else { "Next yard: a step easier" }
}

// A yard that's been marked, and how it went.
pub fn recollection(played: Game, round: Size) -> Text {
  marked = played.cards[round]
  outcome = if marked.is_read() { "read" } else { "misread" }
  step = played.step_in(round) else return "{course.scraps_in(round)} scraps, {outcome}"
  "Yard {round + 1}, step {step}, {if marked.is_calm() { "calm, " } else { "" }}{outcome}"
}

pub fn best_limit(best: Step) -> Text { "Your best limit is {step_name(best)}." }

pub fn finding(fewest_scraps: Int?) -> Text {
  scraps = fewest_scraps else return "The wind wins this time"
  "You read the wind from {scraps} scraps"
}

// What a player sends to a friend. It shows which yards were read, and gives no answer away.
pub fn boast(finished: Game) -> Text {
  yards = finished.cards.map(marked => if marked.is_read() { "🌀" } else { "🍂" }).join("")
  evidence = finished.fewest_scraps().map(scraps => ", and I read the wind from {scraps} scraps")
  "Find the Eye of It {yards}\n{number(finished.points())} points{evidence else ""}."
}
