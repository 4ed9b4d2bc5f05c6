// Proposes two curves in place of one whose readings fall into clear groups.

import ./batch { refine, weight_for_a_spread }
import ./curve { Curve, neighbor_distance }
import ./mixture { Mixture }
import ./options { leaning }
import ./scale { Scale }
import ./terms { adds_a_curve, extra_curve_trial }
import ./trial { Trial, most_strays }

// A parting for each curve that has one. Only a long-tailed fitter promises to tell rare kinds
// apart soon, so an ordinary one gets none.
pub fn partings(fit: Mixture, rare: [Curve], recent: [F64]) -> List<Trial> {
  require recent.size > most_strays

  claim every trial in result { adds_a_curve(trial, fit) }

  if not fit.scale.is_logarithmic { return [] }
  var trials = List<Trial>()
  for at in 0..fit.size() {
    if parting(fit, at, rare, recent) is some(trial) { trials.push(trial) }
  }

  trials
}

// A trial that gives two curves to the readings of the one at `at`, if they fall into two clear
// groups. Two rare kinds can share a curve, even from either side of a common one, and have too few
// recent readings to be worth the charge that a challenger's extra curve has to pay.
fn parting(fit: Mixture, at: Int, rare: [Curve], recent: [F64]) -> Trial? {
  require 0 <= at < fit.size(), recent.size > most_strays

  claim if result is some(trial) { adds_a_curve(trial, fit) }

  own = recent.filter(reading => {
    fit.curves[at].reaches(reading)
      and every other, curve in fit.curves { other == at or not curve.spans(reading, spreads: 4.0) }
  })

  middle = ((try own.min()) + (try own.max())) / 2.0
  lower = own.filter(reading => reading < middle)
  upper = own.filter(reading => reading >= middle)
  if F64(min(lower.size, upper.size)) < weight_for_a_spread { return none }

  parts = [Curve.around(lower, fit.scale), Curve.around(upper, fit.scale)]
  if parts[0].distance(parts[1]) < neighbor_distance { return none }

  trial = split_trial(fit, at, parts, rare, recent)
  if leaning(trial.mixture) > leaning(fit) { none } else { trial }
}

// A trial that gives a curve to the lowest of several clear groups that share one. Many kinds in a
// row look like one flat kind, so cutting their curve in half gains too little to be chosen.
pub fn peeling(fit: Mixture, rare: [Curve], recent: [F64]) -> Trial? {
  require recent.size > most_strays

  claim if result is some(trial) { adds_a_curve(trial, fit) }

  var owned = List.filled(fit.size(), List<F64>())
  for reading in recent.sorted() { owned[fit.likeliest(reading)].push(reading) }
  for at, own in owned {
    count = lowest_group(own, fit.scale) else continue
    parts = [Curve.around(own[..count], fit.scale), Curve.around(own[count..], fit.scale)]
    return split_trial(fit, at, parts, rare, recent)
  }

  none
}

// The number of sorted readings that come before the first clear gap, which is three times as wide
// as they are. Either side has to have too many to be strays.
fn lowest_group(sorted: [F64], scale: Scale) -> Int? {
  for count in most_strays + 1..sorted.size - most_strays {
    // A kind that is as narrow as the floor covers about four of them.
    width = max(sorted[count - 1] - sorted[0], 4.0 * scale.least_spread(sorted[0]))
    if sorted[count] - sorted[count - 1] > 3.0 * width { return count }
  }

  none
}

// A trial of a refit that starts with two parts in place of the curve at `at`.
fn split_trial(fit: Mixture, at: Int, parts: [Curve; 2], rare: [Curve], recent: [F64]) -> Trial {
  require 0 <= at < fit.size(), recent.size > most_strays

  claim adds_a_curve(result, fit)

  refit = refine(fit, recent)
  extra_curve_trial(refine(refit.replacing([at], parts), recent), refit, rare, recent)
}
