// The best result of any game, which is the fewest scraps from which anyone at this browser has
// read a yard.
import ./course { rounds }
import ./game { Game }

// It's read from storage, which anyone can edit, so it has to be a count that some yard has.
pub type FewestScraps = Int where is_a_yards_count(it)

fn is_a_yards_count(scraps: Int) -> Bool {
  for round in 0..rounds {
    if course.scraps_in(round) == scraps { return true }
  }

  false
}

// What the best becomes, given how a game has gone so far.
pub fn after(so_far: FewestScraps?, played: Game) -> FewestScraps? {
  // It never gets worse, it's never beaten by this game, and it's never made up.
  claim if so_far is some(before) { result is some(best) and best <= before }
  claim if played.fewest_scraps() is some(scraps) { result is some(best) and best <= scraps }
  claim result == so_far or result == played.fewest_scraps()
  claim if played.is_trial() { result == so_far }

  scraps = played.fewest_scraps() else return so_far
  min(so_far else scraps, scraps)
}
