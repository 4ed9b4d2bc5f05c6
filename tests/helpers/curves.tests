// Makes the small, fixed cases that the tests in fit/ share.

import /fit/curve { Curve }
import /fit/mixture { Mixture }
import /fit/scale { Scale }
import /fit/trial { Trial }

pub fn bell(center: F64, spread: F64 = 1.0, weight: F64 = 10.0) -> Curve {
  Curve { center, spread, weight }
}

// Readings from 2 below the center to 2 above it, with a standard deviation of 1.
pub fn around(center: F64, count: Int) -> List<F64> {
  offsets = [0.0, -1.0, 1.0, 0.0, -2.0, 1.0, 0.0, -1.0, 0.0, 1.0, -1.0, 0.0, 2.0, -1.0, 1.0, 0.0]
  List.filled_by(count, at => center + offsets[at % offsets.size])
}

// Readings like those of `around`, but a quarter as far apart, as places on a logarithmic scale.
pub fn tightly_around(center: F64, count: Int) -> List<F64> {
  around(0.0, count).map(offset => center + offset / 4.0)
}

// The floor is the step between these readings, or each value would be a hump.
pub fn mixture_of(curves: [Curve]) -> Mixture { Mixture(curves, Scale(1.0)) }

pub fn long_tailed(curves: [Curve]) -> Mixture { Mixture(curves, Scale(1.0, is_logarithmic: true)) }

pub fn neighbors() -> Mixture { mixture_of([bell(10.0, 1.0, 500.0), bell(14.0, 1.0, 500.0)]) }

pub fn shapes(trial: Trial) -> List<(F64, F64)> {
  trial.mixture.curves.map(curve => (curve.center.round(), curve.spread.round())).sorted()
}

// The center of each curve that is on probation, and what it owes.
pub fn debts(trial: Trial) -> List<(F64, F64)> {
  trial.probations.map(term => (trial.mixture.curves[term.at].center.round(), term.owed)).sorted()
}
