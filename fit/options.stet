// The ways to make a mixture with one curve more or fewer, and a way to rank them.

import ./batch { charge, refine, weight_for_a_spread }
import ./curve { Curve, neighbor_distance }
import ./mixture { Mixture }
import ./trial { Par, covers_another, lead_over }

// Ranks the options by the lead that they'd have over `baseline`, less the charge for their curves.
pub fn best_of(options: [Mixture], baseline: Mixture, readings: [F64]) -> Mixture {
  require not options.is_empty()

  claim any option in options { identical(result, option) }

  pars = readings.map(reading => Par(baseline, reading))
  merits = options.map(option => {
    pars.sum(par => par.edge(option, :challenger)) - charge(readings) * F64(option.size())
  })

  options[merits.find_max_by(merit => merit) else panic("there are options")]
}

// The ways to drop a removable curve, or to merge it with the one most like it if that is too.
pub fn with_one_fewer(mixture: Mixture, removable: [Curve]) -> List<Mixture> {
  claim every option in result {
    option.curves.size < mixture.curves.size and option.scale == mixture.scale
  }

  var options = List<Mixture>()
  for at, curve in mixture.curves {
    others = List.filled_by(mixture.size(), other => other).filter(other => other != at)
    closest = others.min_by(other => curve.distance(mixture.curves[other])) else continue
    if not removable.has(curve) { continue }
    options.push(mixture.replacing([at], []))

    partner = mixture.curves[closest]
    if not removable.has(partner) { continue }
    options.push(mixture.replacing([at, closest], [merged(curve, partner)]))
  }

  options
}

// The ways to merge two curves that have no other between them.
pub fn with_neighbors_merged(mixture: Mixture) -> List<Mixture> {
  claim result.size == mixture.curves.size - 1
  claim every option in result {
    option.curves.size < mixture.curves.size and option.scale == mixture.scale
  }

  order = List.filled_by(mixture.size(), at => at).sorted_by(at => mixture.curves[at].center)
  List.filled_by(mixture.size() - 1, rank => {
    (low, high) = (order[rank], order[rank + 1])
    mixture.replacing([low, high], [merged(mixture.curves[low], mixture.curves[high])])
  })
}

// The curve with the same weight, mean and variance as the two together.
fn merged(a: Curve, b: Curve) -> Curve {
  weight = a.weight + b.weight
  part = b.weight / weight
  gap = b.center - a.center
  variance = (1.0 - part) * (a.variance() + part * gap * gap) + part * b.variance()
  Curve { center: a.center + part * gap, spread: variance.sqrt(), weight }
}

// The ways to add a curve, each of them refined.
pub fn with_extra_curve(mixture: Mixture, recent: [F64]) -> List<Mixture> {
  claim every option in result {
    option.curves.size <= mixture.curves.size + 1 and option.scale == mixture.scale
  }

  var splits = List<Mixture>()
  for at, curve in mixture.curves {
    // A pair side by side, and a narrow curve inside a wide one. Both keep the mean and variance.
    splits.push(mixture.replacing([at], [half(curve, -0.8, 0.6), half(curve, 0.8, 0.6)]))
    splits.push(mixture.replacing([at], [half(curve, 0.0, 0.2), half(curve, 0.0, 1.4)]))
  }

  newborn = refine(with_newborn(mixture, recent), recent)
  var options = [newborn] + splits.map(split => refine(split, recent))

  // A curve that only tucks away a wild reading or two isn't worth a trial. The refit narrows the
  // others without it.
  options.retain(option => supported(option) > supported(mixture))

  // Nor is a wide curve that does no better, and only seems well supported because it takes in the
  // tails of a curve that it covers. It could win for a rare kind, and would hardly ever narrow.
  options.retain(option => {
    covering(option) <= covering(mixture) or lead_over(newborn, option, recent) >= 0.0
  })

  // Two curves really do predict a lopsided kind a little better than one, and would win in the
  // end. So such a pair has to show much more than that.
  options.retain(option => {
    leaning(option) <= leaning(mixture)
      or lead_over(mixture, option, recent) >= 2.0 * charge(recent)
  })

  options
}

// The number of curves that have a neighbor, in a place where one lopsided kind could explain both.
pub fn leaning(mixture: Mixture) -> Int {
  mixture.curves.count(curve => {
    mixture.scale.is_lopsided_at(curve.center)
      and mixture.curves.count(near => curve.distance(near) < neighbor_distance) > 1
  })
}

fn covering(mixture: Mixture) -> Int {
  List.filled_by(mixture.size(), at => at).count(at => covers_another(mixture, at))
}

fn supported(mixture: Mixture) -> Int {
  mixture.curves.count(curve => curve.weight >= weight_for_a_spread)
}

// Half of a curve's weight, moved by `shift` spreads and scaled in width.
fn half(curve: Curve, shift: F64, scale: F64) -> Curve {
  Curve {
    center: curve.center + shift * curve.spread,
    spread: scale * curve.spread,
    weight: curve.weight / 2.0,
  }
}

// Adds a curve at the reading that is predicted worst, as wide as the nearest curve.
fn with_newborn(mixture: Mixture, recent: [F64]) -> Mixture {
  center = recent.min_by(reading => mixture.score(reading)) else panic("there are readings")
  nearest = mixture.curves.min_by(curve => curve.misfit(center)) else panic("there are curves")
  mixture.replacing([], [Curve { center, spread: nearest.spread, weight: 1.0 }])
}

// The mixture with a newborn in place of the curve at `at`, refined.
pub fn with_reborn(mixture: Mixture, at: Int, recent: [F64]) -> Mixture {
  require 0 <= at < mixture.size(), mixture.size() > 1

  claim result.curves.size == mixture.curves.size and result.scale == mixture.scale

  refine(with_newborn(mixture.replacing([at], []), recent), recent)
}
