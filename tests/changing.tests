// Streams whose kinds of reading move, join or stop.

import humps { Fitter }
import random
import ./helpers/kinds { Kind, between, kind }
import ./helpers/streams { count_passes, expect_humps, feed, ids }

test "a hump whose readings stop is dropped, and its identifier isn't used again" {
  var fitter = Fitter.new(0.1), rng = random.new(each(0..3))
  share = each(0.05, 0.3, 0.9)
  both = [kind(12.0, 2.0, 1.0 - share), kind(90.0, 15.0, share)]
  feed(edit fitter, edit rng, both, 3000)
  [fast, slow] = ids(fitter) else panic("there are two humps")

  feed(edit fitter, edit rng, [kind(12.0, 2.0)], 1000)
  expect ids(fitter) == [fast]

  feed(edit fitter, edit rng, both, 3000)
  expect_humps(fitter, both)
  expect ids(fitter)[0] == fast and ids(fitter)[1] > max(fast, slow)
}

test "two humps that drift together are merged" {
  var fitter = Fitter.new(0.1), rng = random.new(each(0..3))
  feed(edit fitter, edit rng, [kind(-4.0, 1.0, 0.5), kind(4.0, 1.0, 0.5)], 2000)
  expect fitter.humps().size == 2
  for step in reverse 0..40 {
    offset = F64(step) / 10.0
    feed(edit fitter, edit rng, [kind(-offset, 1.0, 0.5), kind(offset, 1.0, 0.5)], 100)
  }

  feed(edit fitter, edit rng, [kind(0.0, 1.0)], 3000)
  expect_humps(fitter, [kind(0.0, 1.0)])
}

test "a rare hump keeps its identifier while a common one drifts" {
  var fitter = Fitter.new(0.1), rng = random.new(each(0..3))
  rare = kind(500.0, 20.0, 0.01)
  feed(edit fitter, edit rng, [kind(10.0, 1.0, 0.99), rare], 4000)
  before = ids(fitter)
  expect before.size == 2
  for step in 0..100 {
    feed(edit fitter, edit rng, [kind(10.0 + F64(step) / 10.0, 1.0, 0.99), rare], 100)
    expect ids(fitter) == before
  }

  expect fitter.humps()[0].center.is_near(20.0, 1.0)
}

test "a rare hump isn't dropped while others drift, even if it's wide enough to be drawn to them" {
  common: List<Kind> =
    each([kind(10.0, 1.0, 0.99)], [kind(-20.0, 1.0, 0.33), kind(10.0, 1.0, 0.66)])
  rare = kind(90.0, 15.0, 0.01)
  var fitter = Fitter.new(1.0), rng = random.new(each(0..4))
  feed(edit fitter, edit rng, common + [rare], 5000)
  before = ids(fitter)
  expect before.size == common.size + 1
  for step in 0..50 {
    moved = common.map(one => Kind { ..one, center: one.center + 0.3 * F64(step) })
    feed(edit fitter, edit rng, moved + [rare], 100)
    expect ids(fitter) == before
  }
}

test "a rare hump usually keeps its identifier, and doesn't hold up a common newcomer" {
  before = [kind(12.0, 2.0, 0.99), kind(500.0, 20.0, 0.01)]
  after = [kind(-40.0, 3.0, 0.23), kind(12.0, 2.0, 0.762), kind(500.0, 20.0, 0.008)]
  kept = count_passes(1, streams: 40, (edit rng) => {
    var fitter = Fitter.new(0.1)
    feed(edit fitter, edit rng, before, 4000)
    rare = ids(fitter).last()
    feed(edit fitter, edit rng, after, 400)
    fitter.humps().size == 3 and ids(fitter).last() == rare
  })

  expect kept >= 30
}

test "a rare hump that stops is dropped, even while a common one drifts" {
  var fitter = Fitter.new(0.1), rng = random.new(each(0..3))
  feed(edit fitter, edit rng, [kind(10.0, 1.0, 0.99), kind(500.0, 20.0, 0.01)], 4000)
  [common, _] = ids(fitter) else panic("there are two humps")
  for step in 0..50 {
    feed(edit fitter, edit rng, [kind(10.0 + F64(step) / 5.0, 1.0)], 100)
  }

  expect ids(fitter) == [common]
}

test "a value that starts to vary is followed, however low the floor" {
  var fitter = Fitter.new(1e-50, limit: each(1, 5)), rng = random.new(1)
  feed(edit fitter, edit rng, [kind(0.0, 0.0)], 1000)
  feed(edit fitter, edit rng, [kind(0.0, 1.0)], 2000)
  expect_humps(fitter, [kind(0.0, 1.0)])
}

test "a newcomer between two humps doesn't get them merged" {
  var fitter = Fitter.new(0.1), rng = random.new(each(0..3))
  feed(edit fitter, edit rng, [kind(12.0, 2.0, 0.8), kind(90.0, 10.0, 0.2)], each(2000, 2100))
  [fast, slow] = ids(fitter) else panic("there are two humps")
  after = [kind(12.0, 2.0, 0.3), kind(40.0, 3.0, 0.6), kind(90.0, 10.0, 0.1)]
  feed(edit fitter, edit rng, after, 4000)
  expect_humps(fitter, after)
  expect ids(fitter)[0] == fast and ids(fitter)[2] == slow
}

test "at the limit, a curve is moved to where it's needed" {
  var fitter = Fitter.new(0.1, limit: 3), rng = random.new(each(0..3))
  feed(edit fitter, edit rng, List.filled_by(3, i => kind(10.0 * F64(i), 1.0, 1.0 / 3.0)), 2000)
  after = [kind(5.0, 4.0, 0.4), kind(100.0, 1.0, 0.3), kind(120.0, 1.0, 0.3)]
  feed(edit fitter, edit rng, after, 4000)
  expect_humps(fitter, after)
}

test "humps that drift the same way don't take each other's identifiers" {
  // Each soon reaches the place where its neighbor was a few hundred readings before.
  (count, step) = each((2, 0.5), (2, -1.0), (3, 1.0))
  var fitter = Fitter.new(0.1), rng = random.new(each(0..3))
  kinds = List.filled_by(count, i => kind(8.0 * F64(i), 1.0, 1.0 / F64(count)))
  feed(edit fitter, edit rng, kinds, 2000)
  before = ids(fitter)
  for steps in 1..=40 {
    moved = kinds.map(one => Kind { ..one, center: one.center + step * F64(steps) })
    feed(edit fitter, edit rng, moved, 100)
    expect ids(fitter) == before
  }
}

test "a small hump that drifts ahead of a common one isn't looked for where it was" {
  var fitter = Fitter.new(0.1), rng = random.new(each(0..5))
  kinds = [kind(0.0, 1.0, 0.92), kind(8.0, 1.0, 0.08)]
  feed(edit fitter, edit rng, kinds, 3000)
  before = ids(fitter)
  expect before.size == 2
  for steps in 1..=200 {
    moved = kinds.map(one => Kind { ..one, center: one.center + 0.1 * F64(steps) })
    feed(edit fitter, edit rng, moved, 15)
    expect ids(fitter) == before
  }
}

test "a small hump that stops is dropped, even if its neighbor's readings are within its range" {
  var fitter = Fitter.new(1.0), rng = random.new(each(0..3))
  feed(edit fitter, edit rng, [kind(12.0, 2.0, 0.9), kind(50.0, 15.0, 0.1)], 4000)
  [fast, _] = ids(fitter) else panic("there are two humps")
  feed(edit fitter, edit rng, [kind(12.0, 2.0)], 1000)
  expect ids(fitter) == [fast]
}

test "a hump that stops is dropped within 3,000 readings, whatever its share, width and place" {
  set_time_limit(120s)
  dropped = count_passes(each(0..2), (edit rng) => {
    // It's at least two of its own spreads from the hump that goes on, and six of that one's.
    spread = between(edit rng, 1.0, 40.0)
    gap = max(6.0, between(edit rng, 2.0, 8.0) * spread)
    share = between(edit rng, 0.02, 0.4)
    stopping = kind(if rng.chance(0.5) { gap } else { -gap }, spread, share)

    var fitter = Fitter.new(0.1)
    feed(edit fitter, edit rng, [kind(0.0, 1.0, 1.0 - share), stopping], 3000)
    expect fitter.humps().size >= 2
    lasting = fitter.likeliest(0.0)
    feed(edit fitter, edit rng, [kind(0.0, 1.0)], 3000)
    fitter.humps().size == 1 and ids(fitter)[0] == lasting
  })

  expect dropped >= 95
}

test "a rare hump that moves away from a close neighbor leaves no hump behind" {
  set_time_limit(120s)
  moving = List.filled_by(10, step => (70.0 + 30.0 * F64(step), 100))
  seeds = List.filled_by(100, seed => seed)
  followed = seeds.count(seed => {
    var fitter = Fitter.new(1.0), rng = random.new(seed)
    for (center, count) in [(40.0, 3000)] + moving + [(340.0, 5000)] {
      feed(edit fitter, edit rng, [kind(12.0, 2.0, 0.975), kind(center, 15.0, 0.025)], count)
    }

    fitter.humps().size == 2 and fitter.humps()[1].center.is_near(340.0, 15.0)
  })

  expect followed >= 95
}

test "a small hump that moves leaves no hump behind, whatever its width, its place and its speed" {
  set_time_limit(120s)
  followed = count_passes(each(0..2), (edit rng) => {
    share = between(edit rng, 0.02, 0.06)
    spread = between(edit rng, 1.0, 20.0)
    start = max(6.0, between(edit rng, 1.0, 8.0) * spread)
    move = between(edit rng, 10.0, 30.0) * spread
    steps = 1 + rng.below(20)

    var fitter = Fitter.new(0.1), kinds = [kind(0.0, 1.0, 1.0 - share), kind(start, spread, share)]
    feed(edit fitter, edit rng, kinds, 3000)
    for _ in 0..steps {
      kinds[1].center += move / F64(steps)
      feed(edit fitter, edit rng, kinds, 100)
    }

    feed(edit fitter, edit rng, kinds, 3000)
    fitter.humps().size == 2
  })

  expect followed >= 95
}

test "with a limit of one, a repeated value that changes is followed, however low the floor" {
  var fitter = Fitter.new(1e-50, limit: 1), rng = random.new(1)
  feed(edit fitter, edit rng, [kind(5.0, 0.0)], 2000)
  feed(edit fitter, edit rng, [kind(6.0, 0.0)], 1000)
  expect_humps(fitter, [kind(6.0, 0.0)])
}

test "readings that leave a repeated value are followed, however far they go and however many" {
  set_time_limit(120s)
  floor = each(1e-50, 1e-9, 1.0)
  (from, to) = each((0.0, 1e99), (5.0, 600.0), (1e100, -1e99), (-1e17, 0.0))
  (limit, share) = each((1, 1.0), (2, 1.0), (5, 1.0), (5, 0.5), (5, 0.05))
  moved = kind(to, each(0.0, 0.01) * to.abs(), share)
  after = [kind(from, 0.0, 1.0 - share), moved].filter(one => one.share > 0.0)

  var fitter = Fitter.new(floor, limit), rng = random.new(1)
  feed(edit fitter, edit rng, [kind(from, 0.0)], each(1024, 1100))
  feed(edit fitter, edit rng, after, 2000)
  expect_humps(fitter, after.sorted_by(one => one.center))
}
