// The game's best result and the history of trials, which all of a browser's tabs share.
import storage
import ../rules/fewest_scraps { FewestScraps }
import ../rules/game { Game }
import ../rules/history { History }

live saved_best = storage.slot<FewestScraps?>("fewest-scraps", none)
pub live scraps = @saved_best.value

live saved_trials = storage.slot("trials", History())
pub live trials = @saved_trials.value

pub fn note_reveal(played: Game) {
  if played.fewest_scraps() is not none {
    @saved_best.change(it => it = fewest_scraps.after(it, played))
  }

  if played.is_trial() and played.is_complete() { @saved_trials.change(it => it.add(played)) }
}
