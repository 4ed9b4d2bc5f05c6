// Sets the terms that a challenger has to meet besides its lead: its controls and its probations.

import ./batch { refine, thin_weight }
import ./curve { Curve, neighbor_distance }
import ./mixture { Mixture }
import ./trial { Probation, Trial, covers_another, is_controlled, most_strays }

// A hump with a smaller share than this often has five recent readings or fewer, as strays do.
const rare_share = 1.0 / 32.0

// A curve earns this on one clear reading of its own, but seldom on the tail of a neighbor.
const one_sighting = 3.0

pub fn rare_curves(curves: [Curve]) -> List<Curve> {
  total = curves.sum(curve => curve.weight)
  curves.filter(curve => curve.weight < rare_share * total)
}

// A trial of a mixture that has no more curves than the fit.
pub fn plain_trial(take mixture: Mixture, rare: [Curve], recent: [F64]) -> Trial {
  terms = probations(mixture, rare, recent)
  Trial(mixture, :challenger, probations: terms)
}

// A trial of a mixture that has one curve more than the fit. Its controls start from `refit`, which
// lacks that curve. Unless others are given, the rare humps are the ones that are `excused` from
// probation, and the `control_readings` are all of the recent ones.
pub fn extra_curve_trial(
  take mixture: Mixture,
  refit: Mixture,
  rare: [Curve],
  recent: [F64],
  excused: [Curve]? = none,
  control_readings: [F64]? = none,
) -> Trial {
  require (control_readings else recent).size > most_strays

  claim result.lead == 0.0 and identical(result.mixture, old mixture)
  claim is_controlled(result, refit.curves.size)

  terms = with_roll_call(probations(mixture, excused else rare, recent), mixture, rare)
  Trial(mixture, :challenger, controls(refit, rare, control_readings else recent), terms)
}

// What a trial with an extra curve has to beat. Strays stretch the refit, and then even a needless
// split beats it. So there's a second control, which is fitted without them.
fn controls(refit: Mixture, rare: [Curve], recent: [F64]) -> List<Mixture> {
  require recent.size > most_strays

  claim result.size == 2 and every control in result { control.curves.size == refit.curves.size }

  [refit, refine(refit, without_strays(recent, rare))]
}

// Leaves out the readings that are likeliest to be strays. Those are the farthest from the median
// that no rare hump accounts for.
pub fn without_strays(readings: [F64], rare: [Curve]) -> List<F64> {
  require readings.size > most_strays

  claim result.size == readings.size - 5

  var ranked = readings.sorted()
  median = ranked[ranked.size / 2]
  ranked.sort_by(reading => (not rare.any(hump => hump.reaches(reading)), (reading - median).abs()))
  ranked.truncate(ranked.size - most_strays)
  ranked
}

// Each thin curve is put on probation, unless it carries on one of the `excused` humps. That has
// already won its place, and waiting for its readings would hold up whatever else the trial has
// found.
fn probations(mixture: Mixture, excused: [Curve], recent: [F64]) -> List<Probation> {
  if mixture.size() == 1 { return [] }
  carried = carriers(mixture, excused)
  var found = List<Probation>()
  for at, curve in mixture.curves {
    if curve.weight < thin_weight and not carried.has(at) {
      found.push(Probation(mixture, at, recent))
    }
  }

  found
}

// Adds to the probations of a trial that adds a curve. That curve may be a hump that has moved, and
// then the trial mustn't win with the old curve empty, if no later trial could drop it.
fn with_roll_call(terms: [Probation], mixture: Mixture, rare: [Curve]) -> List<Probation> {
  carried = carriers(mixture, rare)
  var all = copy terms
  for at, curve in mixture.curves {
    if terms.any(term => term.at == at) { continue }
    if carried.has(at) {
      // A rare hump can only have moved to a thin curve, so a common newcomer isn't held up.
      if not terms.is_empty() { all.push(Probation.light(at, one_sighting)) }
    } else if curve.weight < thin_weight {
      all.push(Probation.light(at, one_sighting))
    } else if is_beside_common(mixture, at) {
      // An empty curve would slide into its neighbor's tail, and cost nothing there.
      all.push(Probation.light(at, 0.0))
    }
  }

  all
}

// Whether the curve at `at` has a neighbor that isn't thin, and doesn't cover it.
fn is_beside_common(mixture: Mixture, at: Int) -> Bool {
  not covers_another(mixture, at) and any other, near in mixture.curves {
    other != at
      and near.weight >= thin_weight
      and near.distance(mixture.curves[at]) < neighbor_distance
  }
}

// The position of the curve that carries on each of the humps.
fn carriers(mixture: Mixture, humps: [Curve]) -> List<Int> {
  humps.filter_map(hump => mixture.curves.find_min_by(curve => curve.distance(hump)))
}

// A new trial with one curve more than the fit, and the controls that go with that.
pub spec fn adds_a_curve(trial: Trial, fit: Mixture) -> Bool {
  trial.lead == 0.0
    and trial.mixture.curves.size == fit.curves.size + 1
    and trial.mixture.scale == fit.scale
    and is_controlled(trial, fit.curves.size)
}
