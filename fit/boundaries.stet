// Finds where one curve gives way to another as the likeliest source of a reading.

import ./curve { Curve }
import ./mixture { Mixture }

// The widest curve always takes over far enough out, on both sides. That says nothing about real
// readings, so the search stops this many spreads beyond the outermost curves.
const margin = 3.0

// `below` and `above` are the positions of the likeliest curves on each side of `at`.
pub data Crossing { at: F64, below: Int, above: Int }

// The crossings, from lowest to highest.
pub fn crossings(mixture: Mixture) -> List<Crossing> {
  var low = F64.infinity(), high = -F64.infinity(), points = List<F64>()
  for at, curve in mixture.curves {
    low = min(low, beside(curve, -margin))
    high = max(high, beside(curve, margin))
    for other in mixture.curves[..at] { points.append(ties(curve, other)) }
  }

  points.retain(point => low < point < high)
  points.extend([low, high])
  points.sort()
  points.dedup()

  // Between two neighboring points no curves tie, so the same one is likeliest all the way.
  leaders = List.filled_by(
    points.size - 1,
    i => mixture.likeliest(between(mixture, points[i], points[i + 1])),
  )
  var found = List<Crossing>()
  for i in 1..leaders.size {
    if leaders[i - 1] != leaders[i] {
      found.push(Crossing { at: points[i], below: leaders[i - 1], above: leaders[i] })
    }
  }

  found
}

// The readings at which two curves are equally high. There are at most two.
fn ties(a: Curve, b: Curve) -> List<F64> {
  (narrow, wide) = if a.spread <= b.spread { (a, b) } else { (b, a) }

  // At u narrow spreads from the narrow center, they tie if u² - (ratio·u + gap)² = advantage.
  ratio = narrow.spread / wide.spread
  gap = (narrow.center - wide.center) / wide.spread
  advantage = 2.0 * (narrow.weight / wide.weight / ratio).ln()
  bend = 1.0 - ratio * ratio
  discriminant = gap * gap + advantage * bend
  if discriminant <= 0.0 { return [] }

  // This form of the quadratic formula stays accurate when the spreads are nearly equal.
  pivot = ratio * gap + discriminant.sqrt().copysign(gap)
  var roots: List<F64> = [-(gap * gap + advantage) / pivot]
  if bend > 0.0 { roots.push(pivot / bend) }
  roots.map(u => beside(narrow, u))
}

// The reading that is this many spreads from a curve's center. A repeated value's curve can be
// narrower than the step between floats, and then its two sides are the floats next to it.
fn beside(curve: Curve, spreads: F64) -> F64 {
  reading = curve.center + spreads * curve.spread
  if reading != curve.center or spreads == 0.0 { return reading }
  reading.nextafter(F64.infinity().copysign(spreads))
}

// A reading between two points. A center is best, since enormously far from two curves, rounding
// hides which of them is nearer. If no float lies between them it's always the lower one, since a
// midpoint would round up or down and could skip a point.
fn between(mixture: Mixture, low: F64, high: F64) -> F64 {
  if low.nextafter(high) == high { return low }
  mixture.curves.first_where(curve => low < curve.center < high)?.center else ((low + high) / 2.0)
}
