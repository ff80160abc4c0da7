// How the page puts results into words.
import ./rules/card { Card, Mark }
import ./rules/game { Game }
import ./rules/weather { Weather }

pub fn whirl_name(whirl: Int) -> Text { "Whirl {Char(u8('A' + whirl))}" }

pub fn signed(points: Int) -> Text {
  if points > 0 { "+{points}" } else { number(points) }
}

pub fn number(points: Int) -> Text {
  if points < 0 { "−{(-points).with_commas()}" } else { points.with_commas() }
}

pub fn verdict(marked: Card) -> Str {
  claimed = marked.marks.count(mark => mark.hit is not none)
  if marked.whirls == 0 {
    return if marked.is_read() { "Right, nothing spins" } else { "Nothing was spinning" }
  }

  if marked.points == marked.possible_points() { return "Dead center" }
  if marked.is_read() { return "You read the wind" }
  if claimed == 0 { return "The wind kept its secret" }
  if claimed < marked.whirls { return "You found part of it" }
  if marked.marks.size > claimed { "A pin too many" } else { "Right place, wrong spin" }
}

// How a pin did, as a few words and then the reason.
pub fn fate(mark: Mark, shown: Weather) -> (Text, Text) {
  hit = mark.hit else return ("Stray", stray_reason(mark, shown))
  distance = "{hit.decimeters / 10}.{hit.decimeters % 10} m from the eye"
  (whirl_name(hit.whirl), if hit.is_spin_right { distance } else { "{distance}, wrong spin" })
}

// A stray that's within this many units of a decoy was probably fooled by it.
const fooling_distance = 110.0

fn stray_reason(mark: Mark, shown: Weather) -> Str {
  if shown.eyes.any(eye => mark.pin.can_claim(eye)) { return "Another pin has that whirl" }
  place = mark.pin.place
  near = shown.decoys().filter(decoy => decoy.distance_to(place) <= fooling_distance)
  decoy = near.min_by(it => it.distance_to(place)) else return "No eye within 2 m"
  if shown.bends.any(bend => bend.place == decoy) {
    "The wind only bends here"
  } else {
    "Winds meet and part here"
  }
}

pub fn finding(fewest_scraps: Int?) -> Text {
  scraps = fewest_scraps else return "The wind wins this time"
  "You read the wind from {scraps} scraps"
}

// What a player sends to a friend. It shows which yards were read, and gives no answer away.
pub fn boast(finished: Game) -> Text {
  yards = finished.cards.map(marked => if marked.is_read() { "🌀" } else { "🍂" }).join("")
  evidence = finished.fewest_scraps().map(scraps => ", and I read the wind from {scraps} scraps")
  "Find the Eye of It {yards}\n{number(finished.points())} points{evidence else ""}."
}
