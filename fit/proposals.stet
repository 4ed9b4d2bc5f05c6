// Chooses which trials a round starts. Everything here is judged on readings that it has learned,
// so it only suggests. A poor suggestion loses its trial.

import ./batch { charge }
import ./curve { Curve }
import ./holds { keeps_all, keeps_small, kept_by_mergers, spared_curves, with_holds }
import ./mixture { Mixture }
import ./newcomers { arrival, homecomings, is_clear_arrival }
import ./options { best_of, with_one_fewer }
import ./refits { refits }
import ./splits { partings, peeling }
import ./terms { rare_curves }
import ./trial { Trial, is_controlled, lead_over, most_strays }
import ./widenings { widenings }

// The trials that a round starts, apart from its mergers. `known` is how the roster knows the fit's
// curves, and `homes` has the small hump that each has left behind, if any.
//
// Their order matters, since the earlier of two that win on the same reading is adopted:
// 1. Widenings make a known hump wider.
// 2. Homecomings give a small hump its old shape back.
// 3. An arrival gives a curve to a newcomer, beside the known humps.
// 4. Refits explain the recent readings as well as they can, in any way.
// 5. A peeling gives a curve to the lowest of several groups that share one.
// 6. Partings give two curves to two groups that share one.
//
// A full fit gets only refits, and a clear arrival is tried alone.
pub fn challengers(
  current: Mixture,
  known: [Curve],
  recent: [F64],
  limit: Int,
  homes: [Curve?] = [],
) -> List<Trial> {
  require recent.size > 2 * most_strays, current.size() <= limit, known.size == current.size()

  claim every trial in result {
    trial.lead == 0.0
      and trial.mixture.curves.size <= limit
      and trial.mixture.scale == current.scale
  }

  claim every trial in result { is_controlled(trial, current.curves.size) }

  fit = with_holds(current, recent)
  rare = rare_curves(known)
  spared = spared_curves(fit, known, recent)
  if fit.size() == limit { return refits(current, fit, rare, spared, recent, limit) }

  arrivals = as_list(arrival(fit, known, rare, recent))
  if arrivals.any(is_clear_arrival) { return arrivals }

  // Restorations rest on how the humps are known, and guesses only on the recent readings.
  restorations = widenings(fit, known, recent) + homecomings(fit, homes, rare, recent)
  var guesses = refits(current, fit, rare, spared, recent, limit)
  guesses.retain(refit => keeps_small(fit, refit.mixture, spared))
  guesses.append(as_list(peeling(fit, rare, recent)))
  guesses.retain(guess => is_worth_its_curves(guess, fit, restorations, recent))

  restorations + arrivals + guesses + partings(fit, rare, recent)
}

// An extra curve that is fitted to so few readings is often wide enough to live on another's tails,
// and could win first. So it has to be worth its charge over each restoration of the known humps.
fn is_worth_its_curves(guess: Trial, fit: Mixture, restorations: [Trial], recent: [F64]) -> Bool {
  guess.mixture.size() <= fit.size()
    or restorations.all(other => lead_over(other.mixture, guess.mixture, recent) >= charge(recent))
}

fn as_list(take trial: Trial?) -> List<Trial> {
  if take trial is some(one) { [one] } else { [] }
}

// The fit with one curve dropped or two merged, whichever suits the latest readings best. It keeps
// all else that the fit knows, so it can win by a small, steady gain that a challenger would lose
// in its own noise. It's none if there is only one curve, or if every option would lose a live
// hump.
pub fn merger(fit: Mixture, known: [Curve], latest: [F64]) -> Mixture? {
  claim if result is some(smaller) {
    smaller.curves.size < fit.curves.size and smaller.scale == fit.scale
  }

  kept = kept_by_mergers(fit, known, latest)
  options = with_one_fewer(fit, fit.curves).filter(option => keeps_all(option, kept))
  if options.is_empty() { none } else { best_of(options, fit, latest) }
}
