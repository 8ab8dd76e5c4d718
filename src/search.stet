// Improves a draft by threshold accepting: it takes any random change that costs no more than an
// allowance, which shrinks to nothing. It never takes one that lets more travelers down.
import random
import ./draft { Draft }
import ./duties { Duty }
import ./moves

// The seed is fixed, and scores are whole numbers, so a file gives the same plan on every machine.
const seed = 1

// Every trip that's shaken loose needs tries to settle again, so the first allowance depends on how
// many there are for each. Both numbers were found by trying days of 15 to 250 trips.
const max_allowance = 2000
const tries_per_minute_allowed = 8

pub fn improve(edit draft: Draft, tries: Int) {
  claim draft.score <= old draft.score

  if draft.duties.is_empty() or draft.day.groups.is_empty() { return }

  tries_per_trip = tries / (draft.duties.sum(trips => trips.size) + 1)
  first_allowance = min(tries_per_trip / tries_per_minute_allowed, max_allowance)
  var rng = random.new(seed), trial = copy draft
  var best = draft.duties, best_score = draft.score
  for tries_left in reverse 0..tries {
    change = moves.propose(trial, edit rng) else continue
    allowance = first_allowance * tries_left / tries * tries_left / tries
    _ = trial.try_change(change, :worse_by_at_most(allowance))
    if trial.score < best_score {
      best = copy trial.duties
      best_score = trial.score
    }
  }

  // The last step isn't always the best, nor even as good as the start.
  _ = draft.try_change(List.filled_by(best.size, bus => Duty { bus, trips: best[bus] }), :better)
}
