// A trial finds a player's limit, by yards that get harder when read and easier when misread.
import random { Rng }
import ./card { Card }
import ./course { Number }
import ./scrap { Glimpse }
import ./yard { ScrapCount, Yard }
import ./weather

pub const last_step = 11
pub type Step = Int where 1 <= it <= last_step

pub const first_step: Step = 5
pub const yards_with_whirls = 12
const most_calm_yards = 2

// The first eight steps have a course's numbers of scraps, and the rest stay at the last of those.
pub fn scraps_at(step: Step) -> ScrapCount {
  claim result == [400, 240, 140, 80, 50, 30, 20, 12, 12, 12, 12][step - 1]

  course.scraps_in(min(step, course.rounds) - 1)
}

pub table glimpse_at(step: Step) -> Glimpse {
  9    => :three_quarters
  10   => :half
  11   => :third
  else => :whole
}

// Each step is harder than the last: it has fewer scraps, or every kind shows for less time.
claim every step in 1..last_step {
  (easier, harder) = (glimpse_at(step), glimpse_at(step + 1))
  if harder == easier {
    scraps_at(step + 1) < scraps_at(step)
  } else {
    scraps_at(step + 1) == scraps_at(step)
      and every kind: scrap.Kind { kind.seconds(harder) < kind.seconds(easier) }
  }
}

// A trial's number decides its winds, so that a saved one can be dealt again.
pub fn deal(number: Number, round: Size, step: Step) -> Yard {
  claim result.scraps.size == scraps_at(step)
  claim every it in result.scraps { it.glimpse == glimpse_at(step) }
  claim result.weather.eyes.size <= 3
  claim result.weather.eyes.is_empty() == calm_rounds(number).has(round)

  var rng = stream(number, round + 1)
  whirls = if calm_rounds(number).has(round) { 0 } else { 1 + rng.below(weather.most_whirls) }
  Yard(edit rng, whirls, scraps_at(step), glimpse: glimpse_at(step))
}

// Any yard may be calm but the last.
fn calm_rounds(number: Number) -> List<Int> {
  claim result.size <= 2

  var rng = stream(number, 0)
  count = rng.below(most_calm_yards + 1)
  rng.sample(List.filled_by(yards_with_whirls + count - 1, round => round), count)
}

// No course has this seed, so no link shows a trial's answers.
fn stream(number: Number, index: Int) -> Rng { random.stream(course.last_number + number, index) }

// How far along a trial is. A calm yard doesn't add to it.
pub fn whirl_yards_in(cards: [Card]) -> Int { cards.count(it => not it.is_calm()) }

pub fn step_after(step: Step, marked: Card) -> Step {
  claim if not marked.is_read() {
    result == if step == 1 { 1 } else { step - 1 }
  }

  claim if marked.is_read() and marked.whirls > 0 {
    result == if step == 11 { 11 } else { step + 1 }
  }

  claim if marked.is_read() and marked.whirls == 0 { result == step }

  if not marked.is_read() { return max(step - 1, 1) }
  if marked.is_calm() { step } else { min(step + 1, last_step) }
}

// Each card was marked at the step in the same position.
pub fn limit(steps: [Step], cards: [Card]) -> Step? {
  require cards.size <= steps.size

  claim if result is some(step) { qualifies(step, steps, cards) }
  claim every step: Step {
    if qualifies(step, steps, cards) { result is some(hardest) and hardest >= step }
  }

  // One lucky yard never sets a limit.
  claim if result is some(step) {
    any later in 0..cards.size {
      is_read_at(step, steps[later], cards[later])
        and any earlier in 0..later { is_read_at(step, steps[earlier], cards[earlier]) }
    }
  }

  for step in reverse 1..=last_step {
    var reads = 0, misreads = 0
    for round, marked in cards {
      invariant reads == range_list(0, round).count(i => is_read_at(step, steps[i], cards[i]))
      invariant misreads
        == range_list(0, round).count(i => steps[i] == step and not cards[i].is_read())
      invariant if reads >= 1 {
        any i in 0..round { is_read_at(step, steps[i], cards[i]) }
      }

      if steps[round] != step { continue }
      if not marked.is_read() { misreads += 1 } else if not marked.is_calm() { reads += 1 }
    }

    if reads >= max(2, misreads) { return step }
  }

  none
}

// What README.md asks of a limit. A calm yard counts only if it's misread.
spec fn qualifies(step: Step, steps: [Step], cards: [Card]) -> Bool {
  require cards.size <= steps.size

  rounds = range_list(0, cards.size)
  reads = rounds.count(i => is_read_at(step, steps[i], cards[i]))
  misreads = rounds.count(i => steps[i] == step and not cards[i].is_read())
  reads >= 2 and reads >= misreads
}

spec fn is_read_at(step: Step, played_at: Step, marked: Card) -> Bool {
  played_at == step and marked.is_read() and marked.whirls > 0
}
