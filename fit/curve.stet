// One bell curve, and how a reading moves it.

import ./scale { Scale }

// A reading more than this many spreads away pulls as if it were only this far, so that one wild
// value can't flatten a curve. A normal reading gets that far less than once in a million.
const reach = 5.0

// A curve that gets no readings keeps this much weight. It can then come back, and it goes on
// costing its mixture something, so that a trial without it can win.
pub const least_weight = 1.0

// A held curve's shape rests on more readings than its weight counts. So it learns each new one as
// if it had at least this much.
const held_weight = 12.0

// This is about the distance between equal curves that are five spreads apart.
pub const neighbor_distance = 3.2

// What a refit has to leave as it is.
pub type Hold = free | shape | shape_and_weight

pub data Curve {
  center: F64,
  spread: F64,
  // The number of remembered readings that the curve accounts for.
  weight: F64,
  // The number of readings since the last one that was mostly this curve's.
  idle: Int = 0,
  hold: Hold = :free,
} where center.is_finite()

// Makes a curve whose spread is at least the floor.
pub fn Curve.new(center: F64, variance: F64, weight: F64, scale: Scale, idle: Int = 0) -> Curve {
  claim result.keeps_floor(scale)

  // Rounding can leave the variance of equal readings just below zero.
  spread = max(variance, 0.0).sqrt()
  least = scale.least_spread(center)
  Curve {
    center,
    spread: if spread > least { spread } else { least },
    weight: max(weight, least_weight),
    idle,
  }
}

// The curve that has the readings' own mean and standard deviation.
pub fn Curve.around(readings: [F64], scale: Scale) -> Curve {
  require not readings.is_empty()

  // Measuring from one of the readings keeps the mean of a repeated value exact.
  count = F64(readings.size)
  center = readings[0] + readings.sum(reading => reading - readings[0]) / count
  variance = readings.sum(reading => (reading - center) * (reading - center)) / count
  Curve(center, variance, count, scale)
}

// The prover can't tell that a logarithm is never NaN here, so that case is put as "not below".
pub fn Curve.keeps_floor(self, scale: Scale) -> Bool {
  if scale.is_logarithmic {
    not @spread < scale.least_spread(@center)
  } else {
    @spread >= scale.floor
  }
}

pub fn Curve.variance(self) -> F64 { @spread * @spread }

// The square of the number of spreads between the center and a reading.
pub fn Curve.misfit(self, reading: F64) -> F64 {
  distance = (reading - @center) / @spread
  distance * distance
}

// Whether the reading is within this many spreads of the center.
pub fn Curve.spans(self, reading: F64, spreads: F64) -> Bool {
  @misfit(reading) <= spreads * spreads
}

// How far from the center a reading is taken to be when the curve learns it.
pub fn Curve.pull(self, reading: F64) -> F64 {
  min(max(reading - @center, -reach * @spread), reach * @spread)
}

// The curve after it has been given a portion of a reading, from 0 to 1. `kept` is the fraction of
// its old weight that it remembers.
pub fn Curve.after(self, reading: F64, portion: F64, kept: F64, scale: Scale) -> Curve {
  weight = max(@weight * kept, least_weight) + portion
  step = portion / if @hold == :free { weight } else { max(weight, held_weight) }
  pull = @pull(reading)
  variance = (1.0 - step) * (@variance() + step * pull * pull)
  idle = if portion > 0.5 { 0 } else { @idle + 1 }
  Curve { ..Curve(@center + step * pull, variance, weight, scale, idle), hold: @hold }
}

// Zero for curves of the same shape, and larger the less they overlap. This is the Bhattacharyya
// distance.
pub fn Curve.distance(self, other: Curve) -> F64 {
  gap = @center - other.center
  variances = @variance() + other.variance()
  gap * gap / (4.0 * variances) + (variances / (2.0 * @spread * other.spread)).ln() / 2.0
}

// The distance between the centers, in spreads of the wider curve.
pub fn Curve.spreads_from(self, other: Curve) -> F64 {
  (@center - other.center).abs() / max(@spread, other.spread)
}

pub fn Curve.reaches(self, reading: F64) -> Bool { (reading - @center).abs() <= reach * @spread }

pub fn Curve.touches(self, other: Curve) -> Bool {
  @reaches(other.center) or other.reaches(@center)
}

// Whether the curve at `at` is more than this many spreads from every other.
pub fn is_apart(curves: [Curve], at: Int, spreads: F64) -> Bool {
  every other, near in curves { other == at or near.spreads_from(curves[at]) > spreads }
}

// Whether the curve at `at` has a reading of its own, within three spreads.
pub fn is_seen(curves: [Curve], at: Int, readings: [F64]) -> Bool {
  readings.any(reading => curves[at].spans(reading, spreads: 3.0) and is_own(curves, at, reading))
}

// Whether a reading that is near the curve at `at` shows that its kind is still coming. Being near
// isn't enough, since a neighbor's readings can be too. It has to be this curve's 9 times in 10.
pub fn is_own(curves: [Curve], at: Int, reading: F64) -> Bool {
  heights = curves.map(curve => curve.weight / curve.spread * (-curve.misfit(reading) / 2.0).exp())
  heights[at] > 0.9 * heights.sum()
}

// How many spreads above its center a curve has this fraction of itself below. It's negative for
// less than a half, and exactly zero for a half.
pub fn standard_score(fraction: F64) -> F64 {
  require 0.0 < fraction < 1.0

  // This bisects on the smaller tail, which floats hold accurately. None is 40 spreads out.
  tail = min(fraction, 1.0 - fraction)
  var near = 0.0, far = 40.0
  for _ in 0..60 {
    middle = (near + far) / 2.0
    if (middle / 2.0.sqrt()).erfc() > 2.0 * tail { near = middle } else { far = middle }
  }

  if fraction < 0.5 { -near } else { near }
}
