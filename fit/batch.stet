// Fits a mixture to a batch of readings by repeated passes of expectation maximization.

import ./curve { Curve, least_weight }
import ./mixture { Mixture }
import ./scale { Scale }

// Passes stop once one improves the batch's total score by less than about this.
const settled_gain = 0.15

// A pass widens a curve at most fivefold, so it can take this many to rise from a tiny floor.
const most_passes = 250

// A curve with less weight than this in a batch may be no more than strays, and the tails of its
// neighbors.
pub const thin_weight = 16.0

// A curve with less weight than this in the batch keeps its spread. Otherwise it would shrink onto
// a single reading, and seem to explain it perfectly.
pub const weight_for_a_spread = 2.5

// A curve with less weight than this keeps its center too, since it may just be rare.
const weight_for_a_center = 0.5

// A curve that shifts by more than this many spreads may be short of its readings. Those that are
// out of reach all pull alike, as if they had no spread. So it widens to cover the shift instead.
const long_shift = 3.0

// After an enormous shift, a variance below this fraction of its square is lost in rounding. A
// curve stays that wide until the next pass, or it would collapse far from all of its readings.
const rounding = 1e-14

// Returns the mixture that the passes lead to from `start`. Its weights count only these readings,
// unless they are held.
pub fn refine(start: Mixture, readings: [F64]) -> Mixture {
  claim result.size() == start.size() and identical(result.scale, start.scale)

  var mixture = start
  for _ in 0..most_passes {
    before = replace(edit mixture, pass(mixture, readings))
    if progress(before, mixture) < settled_gain { break }
  }

  mixture
}

// What a curve could gain just by fitting noise. This is the Bayesian information criterion's
// charge for its three numbers.
pub fn charge(readings: [F64]) -> F64 { 1.5 * F64(readings.size).ln() }

// Estimates what a pass gained from how far the curves moved. That's cheaper than scoring the
// readings again, and a wild one can't drown out the rest.
fn progress(before: Mixture, after: Mixture) -> F64 {
  var gain = 0.0
  for at, curve in after.curves {
    was = before.curves[at]
    growth = curve.weight - was.weight / before.weight() * after.weight()
    gain += 4.0 * curve.weight * curve.distance(was) + growth * growth / (2.0 * curve.weight)
  }

  gain
}

fn pass(mixture: Mixture, readings: [F64]) -> Mixture {
  var tallies = List.filled(mixture.size(), Tally {}), portions = List.filled(mixture.size(), 0.0)
  for reading in readings {
    mixture.share_out(reading, edit portions)
    for at, portion in portions { tallies[at].add(mixture.curves[at].pull(reading), portion) }
  }

  curves = List.filled_by(tallies.size, at => tallies[at].move(mixture.curves[at], mixture.scale))
  Mixture(curves, mixture.scale)
}

// Sums of the pulls on one curve. They are measured from its center, which keeps them accurate
// when the spread is tiny beside the readings.
type Tally { weight: F64 = 0.0, pulls: F64 = 0.0, squares: F64 = 0.0 }

fn Tally.add(edit self, pull: F64, portion: F64) {
  @weight += portion
  @pulls += portion * pull
  @squares += portion * pull * pull
}

fn Tally.move(self, curve: Curve, scale: Scale) -> Curve {
  if curve.hold == :shape_and_weight { return curve }
  if curve.hold == :shape { return Curve { ..curve, weight: max(@weight, least_weight) } }

  shift = if @weight < weight_for_a_center { 0.0 } else { @pulls / @weight }
  variance = if @weight < weight_for_a_spread {
    curve.variance()
  } else if shift.abs() > long_shift * curve.spread {
    @squares / @weight
  } else {
    max(@squares / @weight - shift * shift, rounding * shift * shift)
  }

  Curve(curve.center + shift, variance, @weight, scale, curve.idle)
}
