// Streams with more kinds than the limit, so that some have to share a hump.

import humps { Fitter }
import random
import ./helpers/kinds { between, fast_and_slow, kind }
import ./helpers/rolls { roll_hundreds }
import ./helpers/streams { count_passes, either_fitter, expect_humps, feed, ids, ids_of }

test "the six kinds begin as reported" {
  var seed = 2
  for first in [295.715, 500.675, 96.96] { expect roll_hundreds(edit seed, 6).is_near(first, 1e-9) }
}

test "six steady kinds keep their five identifiers" {
  var fitter = Fitter.new(1.0), seed = 2
  for _ in 0..10_000 { fitter.add(roll_hundreds(edit seed, 6)) }
  before = fitter.humps()
  expect before.size == 5
  for _ in 10_000..30_000 {
    fitter.add(roll_hundreds(edit seed, 6))
    expect ids(fitter) == before.map(hump => hump.id)
  }

  for at, hump in fitter.humps() { expect hump.center.is_near(before[at].center, 15.0) }
}

test "identifiers stay with their kinds, whatever the limit and the spacing" {
  set_time_limit(480s)
  kept = count_passes(1, (edit rng) => {
    limit = 2 + rng.below(4)
    gap = if rng.chance(0.5) { 20.0 } else { between(edit rng, 20.0, 500.0) }
    kinds = List.filled_by(limit + 1, at => kind(gap * F64(at), 1.0, 1.0 / F64(limit + 1)))
    var fitter = either_fitter(edit rng, limit)
    feed(edit fitter, edit rng, kinds, 10_000)
    before = (ids(fitter), ids_of(fitter, kinds))
    for _ in 0..200 {
      feed(edit fitter, edit rng, kinds, 100)
      if (ids(fitter), ids_of(fitter, kinds)) != before { return false }
    }

    true
  })

  expect kept >= 95
}

test "a grouping that is much better still wins" {
  set_time_limit(120s)
  limit = each(2..=5)
  var rng = random.new(each(0..3)), fitter = either_fitter(edit rng, limit)

  // The rare kind is the one to share a hump, so first it's the lowest and then the highest.
  for rare in [0, limit] {
    kinds = List.filled_by(limit + 1, at => {
      kind(20.0 * F64(at), 1.0, (if at == rare { 0.1 } else { 1.0 }) / (F64(limit) + 0.1))
    })

    feed(edit fitter, edit rng, kinds, 6000)
    expect ids_of(fitter, kinds)[limit - rare] is not none
  }
}

test "at the limit, a curve is moved to where it's needed" {
  var fitter = Fitter.new(0.1, limit: 3), rng = random.new(each(0..3))
  feed(edit fitter, edit rng, List.filled_by(3, i => kind(10.0 * F64(i), 1.0, 1.0 / 3.0)), 2000)
  after = [kind(5.0, 4.0, 0.4), kind(100.0, 1.0, 0.3), kind(120.0, 1.0, 0.3)]
  feed(edit fitter, edit rng, after, 4000)
  expect_humps(fitter, after)
}

test "there are no more humps than the limit, however many kinds there are" {
  limit = each(1..=3)
  kinds = List.filled_by(5, i => kind(10.0.powi(i), 0.1, 0.2))
  var fitter = Fitter.new(0.01, limit), rng = random.new(1)
  for _ in 0..3000 {
    feed(edit fitter, edit rng, kinds, 1)
    expect fitter.humps().size <= limit
  }

  expect fitter.humps().size == limit
}

test "a kind that has no room under the limit isn't overlooked for long" {
  var fitter = Fitter.new(0.1, limit: 1), rng = random.new(each(0..3))
  feed(edit fitter, edit rng, [kind(12.0, 2.0)], 2000)
  feed(edit fitter, edit rng, fast_and_slow(), 5000)
  expect fitter.humps()[0].center.is_near(0.8 * 12.0 + 0.2 * 90.0, 4.0)
}
