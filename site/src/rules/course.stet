// A course is the eight yards of one game. Its number decides them all, so it can be shared.
import random
import ./weather { WhirlCount }
import ./yard { ScrapCount, Yard }

pub const rounds = 8
pub type Round = Int where 0 <= it < rounds

pub const last_number = 999_999
pub type Number = Int where 1 <= it <= last_number

pub table scraps_in(round: Round) -> ScrapCount {
  0    => 400
  1    => 240
  2    => 140
  3    => 80
  4    => 50
  5    => 30
  6    => 20
  else => 12
}

pub fn deal(number: Number, round: Round) -> Yard {
  claim result.scraps.size == scraps_in(round)
  claim every scrap in result.scraps { scrap.glimpse == :whole }
  claim result.weather.eyes.size <= 3
  claim if round is 0 | 1 | 7 { result.weather.eyes.size > 0 }

  var rng = random.stream(number, round)
  Yard(edit rng, whirl_counts(number)[round], scraps_in(round))
}

// Later rounds use fewer scraps.
claim every later: Round {
  every earlier: Round {
    if earlier < later { scraps_in(later) < scraps_in(earlier) }
  }
}

// The first two yards teach the game, and the last always has something to find. The rest are drawn
// from a pack, so nobody can count on a yard having a whirl at all.
fn whirl_counts(number: Number) -> List<WhirlCount> {
  var rng = random.stream(number, rounds)
  pack: List<WhirlCount> = [0, 1, 1, 2, 2, 2, 3, 3]
  var counts: List<WhirlCount> = [1, 2]
  counts.append(rng.sample(pack, rounds - 3))
  counts.push(if rng.chance(0.5) { 1 } else { 2 })
  counts
}
