// Proposes the mixture that best explains the recent readings, whatever has changed in them.

import ./batch { charge, refine, thin_weight }
import ./curve { Curve, is_apart }
import ./holds {
  distinct_spreads, droppable_curves, drops_too_much, keeps_all, may_move, overdue, with_holds,
}
import ./mixture { Mixture }
import ./options { best_of, with_extra_curve, with_neighbors_merged, with_one_fewer, with_reborn }
import ./roster { small_share }
import ./terms { extra_curve_trial, plain_trial, without_strays }
import ./trial { Par, Trial, covers_another, is_controlled, most_strays }

// A new grouping has to do better by this many standard errors. It has a chance every round, so
// this has to be rare even over hundreds of them.
const regrouping_margin = 3.75

// One or two trials of a refit. `fit` is the `current` one with its holds.
pub fn refits(
  current: Mixture,
  fit: Mixture,
  rare: [Curve],
  spared: [Curve],
  recent: [F64],
  limit: Int,
) -> List<Trial> {
  require recent.size > 2 * most_strays, fit.size() <= limit
  require fit.size() == current.size(), fit.scale == current.scale

  claim every trial in result {
    trial.lead == 0.0
      and trial.mixture.curves.size <= limit
      and trial.mixture.scale == fit.scale
      and is_controlled(trial, fit.curves.size)
  }

  var first = refit_trial(fit, rare, spared, recent, limit)

  // A refit that stretches a hump over a few wild readings could win on the next few. They may have
  // a curve of their own, but otherwise they're left out.
  if first.mixture.size() <= fit.size() and not keeps_all(first.mixture, spared) {
    tame = recent.filter(reading => fit.reaches(reading))
    if 0 < recent.size - tame.size <= most_strays {
      first = refit_trial(with_holds(current, tame), rare, spared, tame, limit)
    }
  }

  // A new curve that is on probation may never win, and would keep a real one from being tried. So
  // a second refit is built without the readings that may be strays.
  if first.mixture.size() > fit.size() and first.is_on_probation() {
    [first, refit_trial(fit, rare, spared, without_strays(recent, rare), limit)]
  } else {
    [first]
  }
}

// A trial of the mixture that best explains the recent readings, with one curve more or fewer than
// `fit`, or the same number. The refit of the same size matters: without it, a hump that has only
// moved would be caught up with by adding another.
fn refit_trial(fit: Mixture, rare: [Curve], spared: [Curve], recent: [F64], limit: Int) -> Trial {
  require recent.size > most_strays, fit.size() <= limit

  claim result.lead == 0.0
  claim result.mixture.curves.size <= limit and result.mixture.scale == fit.scale
  claim is_controlled(result, fit.curves.size)

  refit = refine(fit, recent)
  var best = best_of(candidates(fit, refit, spared, recent, limit), refit, recent)
  if best.size() > fit.size() { best = best_of([best] + moves(fit, recent), refit, recent) }

  if best.size() <= fit.size() { return plain_trial(best, rare, recent) }
  extra_curve_trial(best, refit, rare, recent)
}

// What a refit's trial is chosen from.
fn candidates(
  fit: Mixture,
  refit: Mixture,
  spared: [Curve],
  recent: [F64],
  limit: Int,
) -> List<Mixture> {
  require fit.size() <= limit, refit.size() == fit.size(), refit.scale == fit.scale

  claim not result.is_empty()
  claim every option in result { option.curves.size <= limit and option.scale == fit.scale }

  var options = List<Mixture>()
  if fit.size() < limit { options.append(with_extra_curve(refit, recent)) }

  // A small curve that has taken in a neighbor's tail hardly narrows again, so it's also tried
  // afresh.
  for at, curve in refit.curves {
    if curve.weight <= small_share * refit.weight() and covers_another(refit, at) {
      options.push(with_reborn(refit, at, recent))
    }
  }

  // At the limit, a curve can only be added where it's needed by taking one from elsewhere.
  if reduction(fit, refit, spared, recent) is some(reduced) {
    if fit.size() == limit { options.append(with_extra_curve(reduced, recent)) }
    options.push(reduced)
  } else if fit.size() == limit and limit > 1 {
    options.append(regroupings(fit, refit, recent))
  }

  // Any option would gain by splitting or merging away a curve that has weight but no readings.
  [refit] + options.filter(option => overdue(option) == overdue(refit))
}

// The best refit with one curve fewer, unless that would lose a hump whose readings still come.
fn reduction(fit: Mixture, refit: Mixture, spared: [Curve], recent: [F64]) -> Mixture? {
  claim if result is some(reduced) {
    reduced.curves.size < fit.curves.size and reduced.scale == fit.scale
  }

  smaller = with_one_fewer(fit, droppable_curves(fit, recent))
  if smaller.is_empty() { return none }
  start = best_of(smaller, refit, recent)
  reduced = refine(start, recent)
  if drops_too_much(fit, start, reduced, spared, recent) { none } else { reduced }
}

// The ways to have two humps share a curve, and use the other elsewhere. That costs an identifier.
// It also gains a lot on one kind's readings and loses a lot on another's, so a grouping that is no
// better soon gets a winning lead, just by which kinds happen to come. So it has to stand out from
// that noise to get a trial.
fn regroupings(fit: Mixture, refit: Mixture, recent: [F64]) -> List<Mixture> {
  require fit.size() > 1

  claim every option in result {
    option.curves.size <= fit.curves.size and option.scale == fit.scale
  }

  reduced = refine(best_of(with_neighbors_merged(fit), refit, recent), recent)
  with_extra_curve(reduced, recent).filter(option => {
    edges = recent.map(reading => Par(refit, reading).edge(option, :challenger))
    edges.sum() - charge(recent) > regrouping_margin * edges.sum(edge => edge * edge).sqrt()
  })
}

// The ways to move a curve that has had none of the recent readings to where a thin one is needed.
// A refit only does that if it's the nearest curve to them.
fn moves(fit: Mixture, recent: [F64]) -> List<Mixture> {
  claim every option in result {
    option.curves.size <= fit.curves.size and option.scale == fit.scale
  }

  var options = List<Mixture>()
  if fit.size() == 1 { return options }
  for at, curve in fit.curves {
    if not may_move(fit, curve, recent) { continue }
    options.push(with_reborn(fit, at, recent))
    options.append(with_extra_curve(refine(fit.replacing([at], []), recent), recent))
  }

  // A place that another curve already covers isn't new.
  options.filter(option => {
    option.curves[0].weight < thin_weight and is_apart(option.curves, 0, distinct_spreads)
  })
}
