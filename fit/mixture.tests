import random

fn pair() -> Mixture {
  low = Curve { center: 0.0, spread: 1.0, weight: 30.0 }
  high = Curve { center: 5.0, spread: 2.0, weight: 10.0 }
  Mixture([low, high], Scale(0.01))
}

fn textbook_density(x: F64, center: F64, spread: F64) -> F64 {
  (-(x - center).powi(2) / (2.0 * spread.powi(2))).exp() / (spread * 2.5066282746310002)
}

test "scores and portions agree with the textbook formulas" {
  reading = F64(each(-20..40)) / 2.0
  low = 0.75 * textbook_density(reading, 0.0, 1.0)
  high = 0.25 * textbook_density(reading, 5.0, 2.0)
  expect pair().score(reading).is_near((low + high).ln(), 1e-12)
  expect pair().portions(reading)[0].is_near(low / (low + high), 1e-12)
  expect pair().portions(reading)[1].is_near(high / (low + high), 1e-12)
}

test "a reading far from every curve goes to the widest" {
  reading = each(1e3, -1e3, 1e100, -1e100)
  expect pair().portions(reading) == [0.0, 1.0]
  expect pair().score(reading).is_finite()
}

test "learning finds two overlapping curves from a rough start" {
  var mixture = pair(), rng = random.new(1)
  for _ in 0..30_000 {
    mixture.learn(if rng.chance(0.4) { 1.0 + rng.normal() } else { 6.0 + 1.5 * rng.normal() }, 3000)
  }

  [low, high] = mixture.curves else panic("there are two curves")
  expect low.center.is_near(1.0, 0.1) and low.spread.is_near(1.0, 0.1)
  expect high.center.is_near(6.0, 0.1) and high.spread.is_near(1.5, 0.1)
  expect low.weight.is_near(1200.0, 60.0) and mixture.weight().is_near(3000.0, 1e-6)
}

test "a tiny portion is as accurate as a large one" {
  reading = each(12.0, 20.0, 30.0)
  odds = 3.0 * textbook_density(reading, 0.0, 1.0) / textbook_density(reading, 5.0, 2.0)
  expect (pair().portions(reading)[0] / odds).is_near(1.0, 1e-9)
}

test "a step of learning agrees with the textbook's running sums, for any memory" {
  reading = each(-1.0, 2.5, 4.0)
  memory = each(256, 1000, 1_000_000_000)
  filled = each(0.5, 1.0, 3.0)
  curves = pair().curves
    .map(curve => Curve { ..curve, weight: curve.weight / 40.0 * filled * F64(memory) })
  heights =
    curves.map(curve => curve.weight * textbook_density(reading, curve.center, curve.spread))
  kept = min(1.0, F64(memory - 1) / (filled * F64(memory)))
  for at, curve in Mixture(curves, Scale(0.01)).after(reading, memory).curves {
    was = curves[at]
    portion = heights[at] / heights.sum()
    weight = kept * was.weight + portion
    mean = (kept * was.weight * was.center + portion * reading) / weight
    square = (
      kept * was.weight * (was.spread.powi(2) + was.center.powi(2)) + portion * reading.powi(2)
    ) / weight
    expect (curve.weight / weight).is_near(1.0, 1e-12) and curve.center.is_near(mean, 1e-12)
    expect curve.spread.is_near((square - mean * mean).sqrt(), 1e-12)
  }
}

test "five wild readings are overlooked, and then one for every 100 that are learned" {
  (learned, overlooked) = each((0, 0), (99, 0), (100, 1), (499, 4), (500, 5), (2000, 5))
  var mixture = pair()
  for _ in 0..5 { mixture.learn(each(-1e3, 15.1), 1000) }
  expect mixture.curves == pair().curves

  for at in 0..learned { mixture.learn(F64(at % 7), 1000) }
  before = mixture.curves
  for _ in 0..overlooked { mixture.learn(1e3, 1000) }
  expect mixture.curves == before
  expect mixture.after(1e3, 1000).curves != before
}

// One curve on a logarithmic scale, as narrow as it may be at this place.
fn narrowest_at(place: F64) -> Mixture {
  scale = Scale(1.0, is_logarithmic: true)
  Mixture([Curve(place, 0.0, 10.0, scale)], scale)
}

test "on a logarithmic scale, no curve scores a reading better than the one that is right on it" {
  place = each(0.0, 0.7, 3.0)
  best = narrowest_at(place).score(place)
  expect best.is_near(textbook_density(0.0, 0.0, (place.exp() + 1.0).ln() - place).ln(), 1e-12)
  for step in 1..100 {
    expect narrowest_at(place + F64(step) / 200.0).score(place) <= best + 1e-12
  }
}

test "on a logarithmic scale, other scores agree with the textbook formula" {
  reading = each(1.0, 1.2, 0.3, 5.0)
  spread = (1.0.exp() + 1.0).ln() - 1.0
  expect narrowest_at(1.0).score(reading).is_near(textbook_density(reading, 1.0, spread).ln(), 1e-9)
}
