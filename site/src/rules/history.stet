// The history of the trials that have been finished at this browser.
import json { Json }
import ./course { Number }
import ./game { Game }
import ./trial { Step }

const kept_trials = 10

// The number tells one trial from another, so that none is recorded twice.
pub data Outcome is Json { number: Number, limit: Step? }

// It's read from storage, and is ignored if it breaks these claims. The oldest outcome is first.
pub type History { pub readonly recent: List<Outcome> = [], pub readonly best: Step? = none }
  claim @recent.size <= 10
  claim every outcome in @recent { (outcome.limit else 0) <= (@best else 0) }
  // The best is some trial's limit, unless that trial may have been dropped.
  claim @best is none or @recent.size == 10 or @recent.any(outcome => outcome.limit == @best)

pub History is Json

pub fn History.new() -> History { History {} }

pub fn History.has(self, number: Number) -> Bool { @recent.any(it => it.number == number) }

// Records a trial whose last yard has been revealed, unless it's there already.
pub fn History.add(edit self, played: Game) {
  spec is_due = played.is_trial() and played.is_complete() and not (old self).has(played.number)
  claim if not is_due { identical(self, old self) }
  claim if is_due {
    earlier = if old @recent.size == 10 { (old @recent)[1..] } else { (old @recent)[..] }
    @recent == earlier + [Outcome { number: played.number, limit: played.limit() }]
      and (@best else 0) == max(old @best else 0, played.limit() else 0)
  }

  // The best never gets worse, however old it is, and the trial can't be recorded again.
  claim (@best else 0) >= (old @best else 0)
  claim if is_due { @has(played.number) }

  if not (played.is_trial() and played.is_complete()) or @has(played.number) { return }
  limit = played.limit()
  if @recent.size == kept_trials { _ = @recent.remove(0) }
  @recent.push(Outcome { number: played.number, limit })
  if limit is some(step) { @best = max(@best else step, step) }
}
