// The best ever, which is the fewest scraps from which anyone at this browser has read a yard.
import ./course { rounds }
import ./game { Game }

// It's read from storage, which anyone can edit, so it has to be a count that some yard has.
pub type Record = Int where is_a_yards_count(it)

fn is_a_yards_count(scraps: Int) -> Bool {
  for round in 0..rounds {
    if course.scraps_in(round) == scraps { return true }
  }

  false
}

// What the record becomes, given how a game has gone so far.
pub fn after(record: Record?, played: Game) -> Record? {
  // It never gets worse, it's never beaten by this game, and it's never made up.
  claim if record is some(before) { result is some(best) and best <= before }
  claim if played.fewest_scraps() is some(scraps) { result is some(best) and best <= scraps }
  claim result == record or result == played.fewest_scraps()
  claim if played.is_trial() { result == record }

  scraps = played.fewest_scraps() else return record
  min(record else scraps, scraps)
}
