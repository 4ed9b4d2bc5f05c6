import random

test "there are no humps until the first reading" {
  var fitter = Fitter.new(0.5)
  expect fitter.humps() == [] and fitter.memberships(3.0) == []
  expect fitter.likeliest(3.0) is none and fitter.boundaries() == []
  fitter.add(7.0)
  expect fitter.humps() == [Hump { id: 1, center: 7.0, spread: 0.5, share: 1.0 }]
  expect fitter.memberships(3.0) == [Membership { id: 1, probability: 1.0 }]
}

test "the first few readings give their own mean and standard deviation" {
  var fitter = Fitter.new(1e-9)
  for value in [2.0, 4.0, 4.0, 4.0, 5.0, 5.0, 7.0, 9.0] { fitter.add(value) }
  expect fitter.humps() == [Hump { id: 1, center: 5.0, spread: 2.0, share: 1.0 }]
}

test "a value that repeats endlessly is one hump, as narrow as the floor" {
  value = each(0.0, 0.1, -1e100, 1e100)
  floor = each(1e-50, 0.25, 1e100)
  var fitter = Fitter.new(floor)
  for _ in 0..3000 { fitter.add(value) }
  expect fitter.humps() == [Hump { id: 1, center: value, spread: floor, share: 1.0 }]
}

test "a bad reading is refused, and changes nothing" {
  value = each(F64.nan(), F64.infinity(), -F64.infinity(), 1.1e100, -1.1e100)
  var fitter = Fitter.new(0.5)
  fitter.add(7.0)
  before = copy fitter
  expect fitter.add(value) fails BadReading { .. }
  expect fitter.memberships(value) fails BadReading { .. }
  expect fitter.likeliest(value) fails BadReading { .. }
  expect fitter == before
}

test "two humps that describe one kind of reading are merged in the end" {
  var fitter = Fitter.new(0.01, memory: 256), rng = random.new(each(0..3))
  for _ in 0..100 { fitter.add(rng.normal()) }
  halves = [-0.3, 0.3].map(center => Curve { center, spread: 0.95, weight: 128.0 })
  fitter.roster.hand_over(fitter.fit.curves, halves)
  fitter.fit = Mixture(halves, Scale(0.01))
  fitter.trials.clear()

  for _ in 0..15_000 { fitter.add(rng.normal()) }
  expect fitter.humps().size == 1
}

test "the limit is 5 and the memory is 1,000, unless they're given" {
  expect Fitter.new(0.5).limit == 5 and Fitter.new(0.5).memory == 1000
}

test "each setting has the range that README.md gives" {
  expect [1e-50, 1e100].all(floor => Floor.of(floor) is not none)
  expect [0.0, 0.9e-50, 1.1e100, F64.nan()].all(floor => Floor.of(floor) is none)
  expect Limit.of(1) is not none and Limit.of(0) is none
  expect Memory.of(256) is not none and Memory.of(255) is none
}

test "old readings fade to 1/e of their weight in one memory, however long that is" {
  // The floor is so wide that no trial can gain from the change.
  memory = each(256, 1000, 5000, 20_000)
  var fitter = Fitter.new(100.0, memory: memory)
  for _ in 0..memory { fitter.add(1.0) }
  for _ in 0..memory { fitter.add(0.0) }
  expect fitter.humps()[0].center.is_near((1.0 - 1.0 / F64(memory)).powi(memory), 1e-9)
}

test "trials forget at the same rate as the fit" {
  memory = each(256, 5000)
  var fitter = Fitter.new(100.0, memory: memory)
  for _ in 0..1024 { fitter.add(1.0) }
  fitter.trials = [
    Trial(Mixture([Curve { center: 1.0, spread: 100.0, weight: 1e6 }], Scale(100.0)), :challenger),
  ]
  fitter.add(1.0)
  expect fitter.trials[0].mixture.weight().is_near(F64(memory), 1e-9)
}

test "a win ends every other trial, however far ahead it was" {
  var fitter = Fitter.new(0.01), rng = random.new(each(0..3)), wins = 0, rivals_ahead = 0
  for at in 0..4000 {
    reading = rng.normal() + 10.0 * F64(rng.below(1 + at / 500 % 3))
    par = Par(fitter.fit, reading)
    trials = fitter.trials.map(trial => trial.after(par, 1000))
    winner =
      trials.first_where(trial => trial.has_won(fitter.fit.size())).map(trial => trial.mixture)
    fitter.add(reading)
    if winner is some(mixture) {
      expect fitter.fit == mixture and fitter.trials.all(trial => trial.lead == 0.0)
      wins += 1
      rivals_ahead += trials.count(trial => 0.0 < trial.lead < 12.0)
    }
  }

  expect wins > 0 and rivals_ahead > 0
}

test "trials start after 32, 64 and then every 128 readings, from the last 256" {
  var fitter = Fitter.new(1e6), started = List<(Int, F64)>()
  for _ in 0..700 {
    // With so wide a floor, a challenger is a single curve at the mean of its readings.
    fitter.trials.clear()
    fitter.add(F64(fitter.count + 1))
    for trial in fitter.trials { started.push((fitter.count, trial.mixture.curves[0].center)) }
  }

  expect started.map(((count, _)) => count) == [32, 64, 128, 256, 384, 512, 640]
  for (count, center) in started {
    expect center.is_near(F64(max(count - 255, 1) + count) / 2.0, 1e-6)
  }
}

test "what a fitter keeps doesn't grow with the stream" {
  // A long tail keeps several trials ahead without a winner.
  var fitter = Fitter.new(0.01), rng = random.new(each(0..3))
  for _ in 0..5000 {
    fitter.add(rng.normal().exp())

    // Six trials can survive a round: three sizes of challenger, a widening and two mergers. A
    // round can then start two refits, an arrival, a peeling and two mergers, and a widening and a
    // homecoming for each hump. Few of those come together, so these streams never have more
    // than 9.
    expect fitter.recent.size < 256 and fitter.trials.size <= 9
  }
}

test "the roster knows a hump as it was 256 to 512 readings before" {
  var fitter = Fitter.new(1e6), centers = List<F64>()
  for count in 1..1300 {
    fitter.add(F64(count))
    centers.push(fitter.humps()[0].center)
    if count >= 512 {
      known = fitter.roster.known(fitter.fit.curves)[0]
      expect centers[max(count - 513, 0)..count - 256].has(known.center)
    }
  }
}

test "a wild reading counts in full among the first 32, and after them only a sixth one pulls" {
  (before, wild, center) = each((31, 1, 1e6 / 32.0), (32, 5, 0.0), (32, 6, 5.0 / 33.0))
  var fitter = Fitter.new(1.0)
  for _ in 0..before { fitter.add(0.0) }
  for _ in 0..wild { fitter.add(1e6) }
  expect fitter.humps()[0].center.is_near(center, 1e-9) and fitter.count == before + wild
}

test "a refusal names the range and the reading" {
  expect "{BadReading { value: 2e100 }}"
    == "a reading must be a number from -1e100 to 1e100, but got 2e+100"
}

test "a round starts a merger of each style, for the curve that its own readings didn't need" {
  var fitter = Fitter.new(1.0)
  for at in 0..1023 { fitter.add(F64(at % 2) * 100.0) }
  for _ in 0..512 { fitter.fit.learn(0.0, 1000) }
  fitter.trials.clear()
  fitter.recent = List.filled(128, 100.0) + List.filled(127, 0.0)
  fitter.add(0.0)

  mergers = fitter.trials.filter(trial => trial.style != :challenger)
  expect mergers.map(trial => trial.style) == [:merger, :patient_merger]
  expect mergers.all(trial => trial.mixture.curves.map(curve => curve.center) == [0.0])
}

test "a long-tailed fitter leaves out a boundary that it would refuse as a reading" {
  // The narrow curve is the likeliest from about 1.4 below their center to 1.4 above it.
  (center, count) = each((0.5, 1), (5.0, 2), (230.0, 1))
  var fitter = Fitter.new(1.0, long_tailed: true)
  fitter.add(1.0)
  curves = [1.0, 2.0].map(spread => Curve { center, spread, weight: 10.0 })
  fitter.roster.hand_over(fitter.fit.curves, curves)
  fitter.fit = Mixture(curves, fitter.fit.scale)
  fitter.count = 100
  expect crossings(fitter.fit).size == 2 and fitter.boundaries().size == count
  expect fitter.boundaries().all(boundary => 0.0 <= boundary.at <= 1e100)
}
