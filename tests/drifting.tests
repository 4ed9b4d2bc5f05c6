// Streams in which kinds drift, such as a common one away from a rare one that stays put.

import humps { Fitter }
import random { Rng }
import ./helpers/kinds { Kind, between, kind, reading_at }
import ./helpers/rolls { roll_kind_and_bell }
import ./helpers/streams {
  count_passes, either_fitter, expect_humps, feed, ids, ids_of, lists, settle,
}

type Company = third_kind | full_fitter | timeouts

fn rolled(edit seed: Int, count: Int, company: Company? = none) -> F64 {
  (chosen, offset) = roll_kind_and_bell(edit seed)
  if company == :timeouts and count > 6000 and count % 500 == 0 { return 30_000.0 }
  if company == :third_kind and 1 <= chosen <= 5 { return 100.0 + offset }
  if chosen == 0 { 65.0 + offset } else { 50.0 + offset - F64(max(count - 6000, 0)) / 150.0 }
}

test "the rolled readings are the ones that were reported" {
  var seed = 1
  for reading in [50.339, 50.835, 50.287] { expect rolled(edit seed, 1).is_near(reading, 1e-9) }
}

test "both humps have their identifiers after the common one has drifted 40 spreads" {
  var fitter = Fitter.new(0.1), seed = 1
  for count in 1..=6000 { fitter.add(rolled(edit seed, count)) }
  before = ids(fitter)
  for count in 6001..=12_000 { fitter.add(rolled(edit seed, count)) }
  [common, rare] = fitter.humps() else panic("there are two humps")
  expect common.center.is_near(11.0, 2.0) and rare.center.is_near(65.0, 2.0)
  expect ids(fitter) == before
}

test "a 1% hump keeps its identifier in 98 of 100 streams, at that pace or slower" {
  set_time_limit(120s)
  (pace, direction, floor) = each((150, -1.0, 0.1), (150, 1.0, 1e-6), (300, -1.0, 0.1))
  kept = count_passes(1, (edit rng) => {
    var fitter = Fitter.new(floor)
    var kinds = [kind(0.0, 1.0, 0.99), kind(-15.0 * direction, 1.0, 0.01)]
    _ = try settle(edit fitter, edit rng, kinds)
    before = ids(fitter)
    for _ in 0..6000 {
      kinds[0].center += direction / F64(pace)
      feed(edit fitter, edit rng, kinds, 1)
    }

    ids(fitter) == before
  })

  expect kept >= 98
}

test "the rolled readings with timeouts are the ones that were reported" {
  var seed = 55
  for reading in [50.576, 49.972, 51.778] {
    expect rolled(edit seed, 1, :timeouts).is_near(reading, 1e-9)
  }
}

test "every kind keeps its identifier beside a third kind, on a full fitter, or with timeouts" {
  (company, first_seed, limit, kinds): (Company, Int, Int, Int) =
    each((:third_kind, 1, 5, 3), (:full_fitter, 1, 2, 2), (:timeouts, 55, 5, 2))

  var fitter = Fitter.new(0.1, limit), seed = first_seed
  for count in 1..=6000 { fitter.add(rolled(edit seed, count, company)) }
  before = ids(fitter)
  expect before.size == kinds
  for count in 6001..=26_000 {
    fitter.add(rolled(edit seed, count, company))
    expect before.all(id => ids(fitter).has(id))
  }

  humps = fitter.humps().filter(hump => not hump.center.is_near(30_000.0, 1.0))
  expect humps.map(hump => hump.id) == before
  ranges = [(-92.0, -80.0), (62.0, 68.0), (99.0, 101.0)]
  for at, hump in humps { expect ranges[at].0 <= hump.center <= ranges[at].1 }
}

// Whether every kind has its own identifier while the first drifts away from the second, which has
// 1% of the readings. It's none if they were never listed.
fn survives_drift(edit rng: Rng, company: [Company]) -> Bool? {
  pace = if rng.chance(0.7) { 150.0 } else { between(edit rng, 150.0, 1000.0) }
  side = if rng.chance(0.5) { 1.0 } else { -1.0 }
  var kinds: List<Kind> = [kind(0.0, 1.0, 0.99), kind(-15.0 * side, 1.0, 0.01)]
  if company.has(:third_kind) {
    // It's either beyond the rare kind, or beyond where the drift ends.
    gap = between(edit rng, 15.0, 50.0)
    center = side * if rng.chance(0.7) { -15.0 - gap } else { 20_000.0 / pace + gap }
    kinds.push(kind(center, between(edit rng, 0.3, 1.0), between(edit rng, 0.02, 0.2)))
    kinds[0].share -= kinds[2].share
  }

  var fitter = either_fitter(edit rng, if company.has(:full_fitter) { kinds.size } else { 5 })
  before = (try settle(edit fitter, edit rng, kinds)).ids
  period = [500, 500, 700, 2000][rng.below(4)]
  timeout = between(edit rng, 400.0, 4000.0)
  for count in 1..=20_000 {
    kinds[0].center += side / pace
    if company.has(:timeouts) and count % period == 0 {
      fitter.add(reading_at(fitter, timeout))
    } else {
      feed(edit fitter, edit rng, kinds, 1)
    }

    if count % 100 == 0 and not lists(fitter, before) { return false }
  }

  // A drifting curve lags, and is wider than its kind.
  ids_of(fitter, kinds.map(one => Kind { ..one, spread: 2.0 })) == before
}

test "every kind keeps its identifier through a long drift, whatever company it has" {
  set_time_limit(480s)
  company: List<Company> =
    each([:third_kind], [:full_fitter], [:timeouts], [:third_kind, :full_fitter, :timeouts])

  expect count_passes(1, (edit rng) => survives_drift(edit rng, company)) >= 95
}

test "a rare hump keeps its identifier while a common one drifts" {
  var fitter = Fitter.new(0.1), rng = random.new(each(0..3))
  rare = kind(500.0, 20.0, 0.01)
  feed(edit fitter, edit rng, [kind(10.0, 1.0, 0.99), rare], 4000)
  before = ids(fitter)
  expect before.size == 2
  for step in 0..100 {
    feed(edit fitter, edit rng, [kind(10.0 + F64(step) / 10.0, 1.0, 0.99), rare], 100)
    expect ids(fitter) == before
  }

  expect fitter.humps()[0].center.is_near(20.0, 1.0)
}

test "a rare hump isn't dropped while others drift, even if it's wide enough to be drawn to them" {
  common: List<Kind> =
    each([kind(10.0, 1.0, 0.99)], [kind(-20.0, 1.0, 0.33), kind(10.0, 1.0, 0.66)])
  rare = kind(90.0, 15.0, 0.01)
  var fitter = Fitter.new(1.0), rng = random.new(each(0..4))
  feed(edit fitter, edit rng, common + [rare], 5000)
  before = ids(fitter)
  expect before.size == common.size + 1
  for step in 0..50 {
    moved = common.map(one => Kind { ..one, center: one.center + 0.3 * F64(step) })
    feed(edit fitter, edit rng, moved + [rare], 100)
    expect ids(fitter) == before
  }
}

test "two humps that drift together are merged" {
  var fitter = Fitter.new(0.1), rng = random.new(each(0..3))
  feed(edit fitter, edit rng, [kind(-4.0, 1.0, 0.5), kind(4.0, 1.0, 0.5)], 2000)
  expect fitter.humps().size == 2
  for step in reverse 0..40 {
    offset = F64(step) / 10.0
    feed(edit fitter, edit rng, [kind(-offset, 1.0, 0.5), kind(offset, 1.0, 0.5)], 100)
  }

  feed(edit fitter, edit rng, [kind(0.0, 1.0)], 3000)
  expect_humps(fitter, [kind(0.0, 1.0)])
}

test "humps that drift the same way don't take each other's identifiers" {
  // Each soon reaches the place where its neighbor was a few hundred readings before.
  (count, step) = each((2, 0.5), (2, -1.0), (3, 1.0))
  var fitter = Fitter.new(0.1), rng = random.new(each(0..3))
  kinds = List.filled_by(count, i => kind(8.0 * F64(i), 1.0, 1.0 / F64(count)))
  feed(edit fitter, edit rng, kinds, 2000)
  before = ids(fitter)
  for steps in 1..=40 {
    moved = kinds.map(one => Kind { ..one, center: one.center + step * F64(steps) })
    feed(edit fitter, edit rng, moved, 100)
    expect ids(fitter) == before
  }
}

test "a small hump that drifts ahead of a common one isn't looked for where it was" {
  var fitter = Fitter.new(0.1), rng = random.new(each(0..5))
  kinds = [kind(0.0, 1.0, 0.92), kind(8.0, 1.0, 0.08)]
  feed(edit fitter, edit rng, kinds, 3000)
  before = ids(fitter)
  expect before.size == 2
  for steps in 1..=200 {
    moved = kinds.map(one => Kind { ..one, center: one.center + 0.1 * F64(steps) })
    feed(edit fitter, edit rng, moved, 15)
    expect ids(fitter) == before
  }
}
