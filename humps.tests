import random

test "there are no humps until the first reading" {
  var fitter = Fitter.new(0.5)
  expect fitter.humps() == [] and fitter.memberships(3.0) == []
  expect fitter.likeliest(3.0) is none and fitter.boundaries() == []
  fitter.add(7.0)
  expect fitter.humps() == [Hump { id: 1, center: 7.0, spread: 0.5, share: 1.0 }]
  expect fitter.memberships(3.0) == [Membership { id: 1, probability: 1.0 }]
}

test "the first few readings give their own mean and standard deviation" {
  var fitter = Fitter.new(1e-9)
  for value in [2.0, 4.0, 4.0, 4.0, 5.0, 5.0, 7.0, 9.0] { fitter.add(value) }
  expect fitter.humps() == [Hump { id: 1, center: 5.0, spread: 2.0, share: 1.0 }]
}

test "a value that repeats endlessly is one hump, as narrow as the floor" {
  value = each(0.0, 0.1, -1e100, 1e100)
  floor = each(1e-50, 0.25, 1e100)
  var fitter = Fitter.new(floor)
  for _ in 0..3000 { fitter.add(value) }
  expect fitter.humps() == [Hump { id: 1, center: value, spread: floor, share: 1.0 }]
}

test "a bad reading is refused, and changes nothing" {
  value = each(F64.nan(), F64.infinity(), -F64.infinity(), 1.1e100, -1.1e100)
  var fitter = Fitter.new(0.5)
  fitter.add(7.0)
  before = copy fitter
  expect fitter.add(value) fails BadReading { .. }
  expect fitter.memberships(value) fails BadReading { .. }
  expect fitter.likeliest(value) fails BadReading { .. }
  expect fitter == before
}

test "two humps that describe one kind of reading are merged in the end" {
  var fitter = Fitter.new(0.01, memory: 256), rng = random.new(each(0..3))
  for _ in 0..100 { fitter.add(rng.normal()) }
  halves = [-0.3, 0.3].map(center => Curve { center, spread: 0.95, weight: 128.0 })
  fitter.roster.hand_over(fitter.fit.curves, halves)
  fitter.fit = Mixture(halves, 0.01)
  fitter.trials.clear()

  for _ in 0..15_000 { fitter.add(rng.normal()) }
  expect fitter.humps().size == 1
}
