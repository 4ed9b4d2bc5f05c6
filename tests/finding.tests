// Finding the humps of kinds that keep coming.

import humps { Fitter }
import random
import ./helpers/kinds { Kind, between, fast_and_slow, kind }
import ./helpers/rolls { roll_kind_and_bell }
import ./helpers/streams { count_passes, expect_humps, feed, ids, lists_only }

test "a fast path and a slow path are told apart" {
  var fitter = Fitter.new(0.1), rng = random.new(each(0..5))
  feed(edit fitter, edit rng, fast_and_slow(), 200)
  expect fitter.humps().size == 2
  feed(edit fitter, edit rng, fast_and_slow(), 2000)
  expect_humps(fitter, fast_and_slow())
  expect fitter.memberships(13.0)[0].probability > 0.999
  expect fitter.memberships(70.0)[1].probability > 0.999
  expect fitter.memberships(70.0).map(membership => membership.id) == ids(fitter)
}

test "at the boundary, a reading is as likely to be fast as slow" {
  var fitter = Fitter.new(0.1), rng = random.new(each(0..3))
  feed(edit fitter, edit rng, fast_and_slow(), 2000)
  [boundary] = fitter.boundaries() else panic("there is one boundary")
  expect boundary.at.is_near(22.3, 1.5) and ids(fitter) == [boundary.below, boundary.above]
  expect fitter.memberships(boundary.at).all(one => one.probability.is_near(0.5, 1e-9))
  expect fitter.likeliest(boundary.at - 0.001) == boundary.below
  expect fitter.likeliest(boundary.at + 0.001) == boundary.above
}

test "one kind of reading stays one hump" {
  var fitter = Fitter.new(0.001), rng = random.new(each(0..3))
  for _ in 0..200 {
    feed(edit fitter, edit rng, [kind(50.0, 5.0)], 50)
    expect ids(fitter) == [1]
  }

  expect_humps(fitter, [kind(50.0, 5.0)])
}

test "humps are found whether they are many, rare, tiny or a single value" {
  kinds: List<Kind> = each(
    List.filled_by(5, i => kind(10.0 * F64(i), 1.0, 0.2)),
    [kind(10.0, 1.0, 0.98), kind(500.0, 100.0, 0.02)],
    [kind(1e-9, 1e-10, 0.5), kind(1e12, 1e3, 0.5)],
    [kind(9.0, 0.0, 0.3), kind(10.0, 3.0, 0.7)],
  )

  var fitter = Fitter.new(1e-12, limit: 8), rng = random.new(each(0..3))
  feed(edit fitter, edit rng, kinds, 5000)
  expect_humps(fitter, kinds)
}

test "a repeated timeout has a boundary, however low the floor" {
  timeout = each(3000.0, 4096.0, -3000.0)
  kinds = [kind(12.0, 2.0, 0.9), kind(timeout, 0.0, 0.1)]
  var fitter = Fitter.new(each(1e-9, 1e-15, 1e-50)), rng = random.new(1)
  feed(edit fitter, edit rng, kinds, 2000)
  expect fitter.humps().size == 2 and fitter.boundaries().size == 1
  boundary = fitter.boundaries()[0]
  expect ids(fitter) == [boundary.below, boundary.above]
  expect boundary.at != timeout and boundary.at.is_near(timeout, 1e-5)
}

test "a rare kind close to a common one gets a hump of its own shape" {
  kinds = [kind(12.0, 2.0, 0.98), kind(24.0, 2.0, 0.02)]
  var fitter = Fitter.new(1.0), rng = random.new(each(0..4))
  feed(edit fitter, edit rng, kinds, 5000)
  expect_humps(fitter, kinds)
}

test "a close, rare kind is in focus after 3,000 readings, whatever its width, side and start" {
  set_time_limit(120s)
  found = count_passes(each(0..2), (edit rng) => {
    share = between(edit rng, 0.02, 0.04)
    spread = between(edit rng, 0.3, 1.2)
    gap = between(edit rng, 5.0, 7.0)
    rare = kind(if rng.chance(0.5) { gap } else { -gap }, spread, share)
    kinds = [kind(0.0, 1.0, 1.0 - share), rare].sorted_by(one => one.center)

    var fitter = Fitter.new(0.1)
    if rng.chance(0.5) {
      feed(edit fitter, edit rng, [kind(0.0, 1.0)], 1000 + rng.below(128))
    }

    feed(edit fitter, edit rng, kinds, 3000)
    lists_only(fitter, kinds)
  })

  expect found >= 95
}

test "small kinds that begin as one wide hump are told apart" {
  kinds = [kind(12.0, 2.0, 0.94)] + [100.0, 200.0, 300.0].map(center => kind(center, 5.0, 0.02))
  var fitter = Fitter.new(1.0), rng = random.new(each(0, 6, 18))
  feed(edit fitter, edit rng, kinds, 10_000)
  expect_humps(fitter, kinds)
}

test "every kind is listed in the end, however many small ones there are and wherever they lie" {
  set_time_limit(120s)
  listed = count_passes(each(0..2), (edit rng) => {
    var kinds = List<Kind>(), center = 0.0
    for _ in 0..4 + rng.below(2) {
      center += between(edit rng, 6.0, 15.0) * 20.0
      kinds.push(kind(center, between(edit rng, 5.0, 20.0), between(edit rng, 0.02, 0.03)))
    }

    common = rng.below(kinds.size)
    kinds[common].share += 1.0 - kinds.sum(one => one.share)

    var fitter = Fitter.new(1.0)
    while fitter.count < 10_000 and not lists_only(fitter, kinds) {
      feed(edit fitter, edit rng, kinds, 500)
    }

    lists_only(fitter, kinds)
  })

  expect listed >= 99
}

test "a rare kind beside a larger one doesn't stay listed wide enough to cover it" {
  kinds = [kind(12.0, 2.0, 0.78), kind(90.0, 15.0, 0.2), kind(165.0, 15.0, 0.02)]
  var fitter = Fitter.new(1.0), rng = random.new(each(3, 24, 37))
  feed(edit fitter, edit rng, kinds, 10_000)
  expect_humps(fitter, kinds)
}

test "a rare kind comes into focus in the end, whatever the share and side of its neighbor" {
  set_time_limit(120s)
  focused = count_passes(1, streams: 200, (edit rng) => {
    share = between(edit rng, 0.1, 0.4)
    gap = between(edit rng, 5.0, 5.5)
    rare = kind(if rng.chance(0.5) { gap } else { -gap }, 1.0, 0.02)
    kinds =
      [kind(0.0, 1.0, share), kind(50.0, 1.0, 0.98 - share), rare].sorted_by(one => one.center)

    var fitter = Fitter.new(0.1)
    while fitter.count < 10_000 and not lists_only(fitter, kinds) {
      feed(edit fitter, edit rng, kinds, 2500)
    }

    lists_only(fitter, kinds)
  })

  expect focused >= 198
}

fn roll_narrow_inside_wide(edit seed: Int) -> F64 {
  (chosen, offset) = roll_kind_and_bell(edit seed)
  if chosen < 50 { 200.0 + 30.0 * offset } else { 200.0 + 3.0 * offset }
}

test "the narrow kind inside a wide one begins as reported" {
  var seed = 1
  for first in [210.17, 225.05, 200.861] {
    expect roll_narrow_inside_wide(edit seed).is_near(first, 1e-9)
  }
}

test "a narrow kind inside a wide one is found, with a boundary on each side" {
  var fitter = Fitter.new(1.0), seed = 1
  for _ in 0..5000 { fitter.add(roll_narrow_inside_wide(edit seed)) }
  [narrow, wide] = fitter.humps().sorted_by(hump => hump.spread) else panic("there are two humps")
  expect 2.5 <= narrow.spread <= 3.5 and 27.0 <= wide.spread <= 33.0
  [low, high] = fitter.boundaries() else panic("there are two boundaries")
  expect 192.5 <= low.at <= 194.5 and (low.below, low.above) == (wide.id, narrow.id)
  expect 205.5 <= high.at <= 207.5 and (high.below, high.above) == (narrow.id, wide.id)
}
