import random

fn pair() -> Mixture {
  low = Curve { center: 0.0, spread: 1.0, weight: 30.0 }
  high = Curve { center: 5.0, spread: 2.0, weight: 10.0 }
  Mixture([low, high], 0.01)
}

fn textbook_density(x: F64, center: F64, spread: F64) -> F64 {
  (-(x - center).powi(2) / (2.0 * spread.powi(2))).exp() / (spread * 2.5066282746310002)
}

test "scores and portions agree with the textbook formulas" {
  reading = F64(each(-20..40)) / 2.0
  low = 0.75 * textbook_density(reading, 0.0, 1.0)
  high = 0.25 * textbook_density(reading, 5.0, 2.0)
  expect pair().score(reading).is_near((low + high).ln(), 1e-12)
  expect pair().portions(reading)[0].is_near(low / (low + high), 1e-12)
  expect pair().portions(reading)[1].is_near(high / (low + high), 1e-12)
}

test "a reading far from every curve goes to the widest" {
  reading = each(1e3, -1e3, 1e100, -1e100)
  expect pair().portions(reading) == [0.0, 1.0]
  expect pair().score(reading).is_finite()
}

test "learning finds two overlapping curves from a rough start" {
  var mixture = pair(), rng = random.new(1)
  for _ in 0..30_000 {
    mixture.learn(if rng.chance(0.4) { 1.0 + rng.normal() } else { 6.0 + 1.5 * rng.normal() }, 3000)
  }

  [low, high] = mixture.curves else panic("there are two curves")
  expect low.center.is_near(1.0, 0.1) and low.spread.is_near(1.0, 0.1)
  expect high.center.is_near(6.0, 0.1) and high.spread.is_near(1.5, 0.1)
  expect low.weight.is_near(1200.0, 60.0) and mixture.weight().is_near(3000.0, 1e-6)
}
