// Makes the small, fixed cases that the tests in fit/ share.

import /fit/curve { Curve }

pub fn bell(center: F64, spread: F64 = 1.0, weight: F64 = 10.0) -> Curve {
  Curve { center, spread, weight }
}

// Readings from 2 below the center to 2 above it, with a standard deviation of 1.
pub fn around(center: F64, count: Int) -> List<F64> {
  offsets = [0.0, -1.0, 1.0, 0.0, -2.0, 1.0, 0.0, -1.0, 0.0, 1.0, -1.0, 0.0, 2.0, -1.0, 1.0, 0.0]
  List.filled_by(count, at => center + offsets[at % offsets.size])
}
