// Chooses which mixtures are worth a trial. Everything here is judged on readings that it has
// learned, so it only suggests. A poor suggestion loses its trial.

import ./batch { refine, weight_for_a_spread }
import ./curve { Curve }
import ./mixture { Mixture }
import ./trial { edge }

// The mixture that best explains the recent readings, with the same number of curves as `fit` or
// one more. The refit of the same size matters: without it, a hump that has only moved would be
// caught up with by adding another.
pub fn challenger(fit: Mixture, recent: [F64], limit: Int) -> Mixture {
  require not recent.is_empty(), fit.size() <= limit

  claim result.size() <= limit and identical(result.floor, fit.floor)

  refit = refine(fit, recent)
  var options: List<Mixture> = [refit]
  if fit.size() < limit { options.append(with_extra_curve(refit, recent)) }
  best_of(options, refit, recent)
}

// The ways to add a curve, each of them refined.
fn with_extra_curve(mixture: Mixture, recent: [F64]) -> List<Mixture> {
  var starts: List<Mixture> = [with_newborn(mixture, recent)]
  for at, curve in mixture.curves {
    // A pair side by side, and a narrow curve inside a wide one. Both keep the mean and variance.
    starts.push(mixture.replacing([at], [half(curve, -0.8, 0.6), half(curve, 0.8, 0.6)]))
    starts.push(mixture.replacing([at], [half(curve, 0.0, 0.2), half(curve, 0.0, 1.4)]))
  }

  // A curve that only tucks away a wild reading or two would win a trial, by letting the others
  // narrow, and would then be listed as a hump. The refit narrows them without it.
  starts
    .map(start => refine(start, recent))
    .filter(option => supported(option) > supported(mixture))
}

fn supported(mixture: Mixture) -> Int {
  mixture.curves.count(curve => curve.weight >= weight_for_a_spread)
}

// Half of a curve's weight, moved by `shift` spreads and scaled in width.
fn half(curve: Curve, shift: F64, scale: F64) -> Curve {
  Curve {
    center: curve.center + shift * curve.spread,
    spread: scale * curve.spread,
    weight: curve.weight / 2.0,
  }
}

// Adds a curve at the reading that is predicted worst, as wide as the nearest curve.
fn with_newborn(mixture: Mixture, recent: [F64]) -> Mixture {
  center = recent.min_by(reading => mixture.score(reading)) else panic("there are readings")
  nearest = mixture.curves.min_by(curve => curve.misfit(center)) else panic("there are curves")
  mixture.replacing([], [Curve { center, spread: nearest.spread, weight: 1.0 }])
}

// Ranks the options by the lead that they'd have over `baseline`, less what their curves could
// gain just by fitting noise. That charge is the Bayesian information criterion's, for the three
// numbers in a curve.
fn best_of(options: [Mixture], baseline: Mixture, readings: [F64]) -> Mixture {
  require not options.is_empty()

  scores_to_beat = readings.map(reading => baseline.score(reading))
  charge = 1.5 * F64(readings.size).ln()
  merits = options.map(option => {
    var lead = 0.0
    for at, reading in readings { lead += edge(option.score(reading), scores_to_beat[at]) }
    lead - charge * F64(option.size())
  })

  options[merits.find_max_by(merit => merit) else panic("there are options")]
}
