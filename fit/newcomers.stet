// Proposes ways to make room for a new kind of reading, and keep the humps that it has disturbed.

import ./batch { refine, thin_weight, weight_for_a_spread }
import ./curve { Curve, is_seen, neighbor_distance }
import ./mixture { Mixture }
import ./roster { small_share }
import ./terms { adds_a_curve, extra_curve_trial }
import ./trial { Trial, most_strays }

// With fewer readings than this left to them, the known humps have stopped or moved.
const fewest_to_refit = 32

// A trial of the known humps, with a first curve for a newcomer that is clear of them all. It's
// only needed if one of them is small, or two are neighbors. A refit loses little by giving such a
// curve to the newcomer, and is then very hard to beat. Here the controls lack the newcomer
// instead.
pub fn arrival(fit: Mixture, known: [Curve], rare: [Curve], recent: [F64]) -> Trial? {
  require known.size == fit.size()

  claim if result is some(trial) { adds_a_curve(trial, fit) }

  total = known.sum(hump => hump.weight)
  is_needed = known.any(hump => {
    hump.weight <= small_share * total
      or known.count(near => hump.distance(near) < neighbor_distance) > 1
  })

  if not is_needed { return none }

  fresh = recent.filter(reading => known.all(hump => not hump.spans(reading, spreads: 4.0)))
  rest = recent.filter(reading => known.any(hump => hump.spans(reading, spreads: 4.0)))
  if F64(fresh.size) < weight_for_a_spread or rest.size < fewest_to_refit { return none }

  newcomer = Curve.around(fresh, fit.scale)
  if known.any(hump => hump.reaches(newcomer.center) or newcomer.spans(hump.center, spreads: 3.0)) {
    return none
  }

  // If a hump has moved, the fresh readings may be its own. A refit only follows one that is still
  // near, so each has to have been seen too.
  if not every at in 0..known.size { is_seen(known, at, recent) } { return none }
  positions = List.filled_by(fit.size(), at => at)
  refit = refine(fit.replacing(positions, known), rest)
  if any at, curve in refit.curves { not known[at].spans(curve.center, spreads: 2.0) } {
    return none
  }

  // A thin curve has too few readings to find its shape, and some may be the newcomer's tail.
  kept = positions.map(at => {
    curve = refit.curves[at]
    weight = max(curve.weight, weight_for_a_spread)
    if curve.weight < thin_weight { Curve { ..known[at], weight } } else { curve }
  })

  mixture = fit.replacing(positions, [newcomer] + kept)
  extra_curve_trial(mixture, refit, rare, recent, excused: known, control_readings: rest)
}

// Whether an arrival's newcomer has too many readings to be strays. It's then tried alone, since a
// refit that gave it a neighbor's curve could win as fast. But the fit needs the other trials to
// recover from strays.
pub fn is_clear_arrival(trial: Trial) -> Bool { trial.mixture.curves[0].weight > F64(most_strays) }

// A trial for each of the `homes`, which are the small humps that the curves have left behind.
pub fn homecomings(fit: Mixture, homes: [Curve?], rare: [Curve], recent: [F64]) -> List<Trial> {
  require recent.size > most_strays

  claim every trial in result { adds_a_curve(trial, fit) }

  var trials = List<Trial>()
  for at, left in homes {
    if left is some(home) { trials.push(homecoming(fit, at, home, rare, recent)) }
  }

  trials
}

// A trial that gives a small hump a curve in its old shape, and refits the rest without its
// readings. The curve at `at` has left it. The recent readings hold too few of the hump's to find
// that shape again.
fn homecoming(fit: Mixture, at: Int, home: Curve, rare: [Curve], recent: [F64]) -> Trial {
  require recent.size > most_strays

  claim adds_a_curve(result, fit)

  rest = recent.filter(reading => {
    not home.spans(reading, spreads: 3.0) or any other, curve in fit.curves {
      other != at and curve.misfit(reading) < home.misfit(reading)
    }
  })

  weight = max(F64(recent.size - rest.size), weight_for_a_spread)
  mixture = refine(fit, rest).replacing([], [Curve { ..home, weight }])
  extra_curve_trial(mixture, refine(fit, recent), rare, recent)
}
