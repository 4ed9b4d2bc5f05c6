// Setting a running fitter's limit.

import humps { BadLimit, Fitter }
import random
import ./helpers/kinds { draw_apart, kind }
import ./helpers/paths { draw_paths }
import ./helpers/rolls { roll_kind_and_bell }
import ./helpers/streams {
  count_passes, expect_centers, feed, ids, lists_only, long_tailed_fitter, settle,
}

type Mix = two_kinds | three_kinds | four_kinds

fn roll_reading(edit seed: Int, mix: Mix = :three_kinds) -> F64 {
  (kind, bell) = roll_kind_and_bell(edit seed)
  if kind >= 80 and mix == :four_kinds { return 2000.0 + 50.0 * bell }
  if kind < 10 and mix != :two_kinds { return 400.0 + 30.0 * bell }
  if kind < 30 { 90.0 + 10.0 * bell } else { 12.0 + 2.0 * bell }
}

fn run(edit fitter: Fitter, edit seed: Int, count: Int, mix: Mix = :three_kinds) {
  for _ in 0..count { fitter.add(roll_reading(edit seed, mix)) }
}

test "the three-kind stream begins as reported" {
  var seed = 1
  for first in [410.17, 13.67, 12.574] { expect roll_reading(edit seed).is_near(first, 1e-9) }
}

test "a higher limit changes no hump, and then two kinds that shared one are told apart" {
  (long_tailed, wide_range) = each((false, (150.0, 250.0)), (true, (120.0, 180.0)))
  var fitter = Fitter.new(1.0, limit: 2, long_tailed: long_tailed), seed = 1, highest_id = 0
  for _ in 0..3000 {
    fitter.add(roll_reading(edit seed))
    for id in ids(fitter) { highest_id = max(highest_id, id) }
  }

  expect_centers(fitter, [(11.0, 13.0), wide_range])
  before = copy fitter
  fitter.set_limit(5)
  expect fitter.limit == 5 and fitter.count == 3000
  expect fitter.floor == 1.0 and fitter.memory == 1000 and fitter.long_tailed == long_tailed
  expect fitter.humps() == before.humps() and fitter.boundaries() == before.boundaries()

  run(edit fitter, edit seed, 3000)
  expect_centers(fitter, [(11.0, 13.0), (85.0, 95.0), (390.0, 410.0)])
  [fast, wide] = ids(before) else panic("there were two humps")
  slower = ids(fitter)[1..].sorted()
  expect ids(fitter)[0] == fast and slower[0] == wide and slower[1] > highest_id
}

test "a limit that is set before any reading works as if the fitter had started with it" {
  (first, limit) = each((5, 2), (5, 1), (1, 5))
  long_tailed = each(false, true)
  var fitter = Fitter.new(1.0, first, long_tailed: long_tailed), seed = 1
  var started = Fitter.new(1.0, limit, long_tailed: long_tailed)
  fitter.set_limit(limit)
  expect fitter.limit == limit and fitter.humps() == [] and fitter.count == 0
  for _ in 0..6000 {
    reading = roll_reading(edit seed)
    fitter.add(reading)
    started.add(reading)
    expect fitter.humps() == started.humps()
  }
}

test "setting the limit that it already has changes nothing, then or later" {
  var fitter = Fitter.new(1.0, limit: each(5, 2), long_tailed: each(false, true)), seed = 1
  var left_alone = copy fitter
  for _ in 0..6000 {
    reading = roll_reading(edit seed)
    fitter.add(reading)
    left_alone.add(reading)
    fitter.set_limit(left_alone.limit)
    expect fitter.humps() == left_alone.humps()
  }
}

test "a lower limit changes no hump, and then holds back a fourth" {
  var fitter = Fitter.new(1.0, limit: 5), seed = 1
  run(edit fitter, edit seed, 3000, :two_kinds)
  var left_alone = copy fitter, same_seed = seed
  fitter.set_limit(3)
  expect fitter.limit == 3 and fitter.humps().size == 2 and fitter.humps() == left_alone.humps()

  run(edit fitter, edit seed, 6000, :four_kinds)
  run(edit left_alone, edit same_seed, 6000, :four_kinds)
  expect_centers(fitter, [(11.0, 13.0), (150.0, 250.0), (1950.0, 2050.0)])
  expect left_alone.humps().size == 4
}

test "a limit below 1, or below the number of humps, is refused and changes nothing" {
  var fitter = Fitter.new(1.0, limit: 2, long_tailed: each(false, true)), seed = 1
  run(edit fitter, edit seed, 3000)
  var left_alone = copy fitter, same_seed = seed
  for limit in [0, -1, Int.min_value(), 1] {
    expect fitter.set_limit(limit) fails BadLimit { listed: 2, .. }
    expect fitter.limit == 2 and fitter.humps() == left_alone.humps()
  }

  run(edit fitter, edit seed, 3000)
  run(edit left_alone, edit same_seed, 3000)
  expect fitter.humps() == left_alone.humps()
}

test "a refusal says why the limit can't be set" {
  (count, limit, why) = each(
    (0, 0, "a limit must be 1 or more, but got 0"),
    (3000, -1, "a limit must be 1 or more, but got -1"),
    (3000, 2, "a limit must leave room for the 3 humps that are listed, but got 2"),
  )

  var fitter = Fitter.new(1.0), seed = 1, message = ""
  run(edit fitter, edit seed, count)
  fitter.set_limit(limit) catch e { message = "{e}" }
  expect message == why
}

test "a hump that was one reading from being listed isn't, once there's no room for it" {
  var fitter = Fitter.new(1.0, long_tailed: each(false, true)), seed = 1
  run(edit fitter, edit seed, 3000, :two_kinds)
  listed = fitter.humps().size
  var ahead = copy fitter, ahead_seed = seed
  while ahead.humps().size == listed and ahead.count < 6000 { run(edit ahead, edit ahead_seed, 1) }
  expect ahead.humps().size == listed + 1

  run(edit fitter, edit seed, ahead.count - fitter.count - 1)
  before = ids(fitter)
  fitter.set_limit(listed)
  run(edit fitter, edit seed, 1)
  expect ids(fitter) == before
  for _ in 0..1000 {
    run(edit fitter, edit seed, 1)
    expect fitter.humps().size <= listed
  }
}

fn shares_a_hump(fitter: Fitter, a: F64, b: F64) -> Bool {
  fitter.likeliest(a) == fitter.likeliest(b)
}

test "a full fitter that is given room just in time doesn't trade a hump for the newcomer" {
  var fitter = Fitter.new(1.0, limit: 3), rng = random.new(each(0..5))
  kinds = [kind(12.0, 2.0, 0.7), kind(90.0, 10.0, 0.2), kind(200.0, 15.0, 0.1)]
  feed(edit fitter, edit rng, kinds, 3000)
  before = ids(fitter)

  // Left alone, it soon merges two humps to free a curve.
  more = kinds[..] + [kind(2000.0, 50.0, 0.2)]
  var ahead = copy fitter, same_rng = copy rng
  while not shares_a_hump(ahead, 90.0, 200.0) and ahead.count < 6000 {
    feed(edit ahead, edit same_rng, more, 1)
  }

  expect shares_a_hump(ahead, 90.0, 200.0)

  feed(edit fitter, edit rng, more, ahead.count - fitter.count - 1)
  fitter.set_limit(4)
  feed(edit fitter, edit rng, more, 3000)
  expect fitter.humps().size == 4 and ids(fitter)[..3] == before
}

test "once there's room, kinds that shared a hump are told apart, and no identifier is lost" {
  set_time_limit(120s)
  (count, limit) = each((2, 1), (3, 1), (3, 2), (4, 3))
  parted = count_passes(1, (edit rng) => {
    kinds = draw_apart(edit rng, count).sorted_by(one => one.center)
    var fitter = Fitter.new(1.0, limit)
    feed(edit fitter, edit rng, kinds, 2000 + rng.below(256))
    before = ids(fitter)
    fitter.set_limit(5)
    feed(edit fitter, edit rng, kinds, 5000)
    expect before.all(id => ids(fitter).has(id))
    lists_only(fitter, kinds)
  })

  expect parted >= 95
}

test "once there's room, long-tailed kinds are told apart too, and no identifier is lost" {
  set_time_limit(120s)
  parted = count_passes(1, (edit rng) => {
    var fitter = long_tailed_fitter(), paths = draw_paths(edit rng, 3, 6.0)
    while paths.size == 1 { paths = draw_paths(edit rng, 3, 6.0) }
    fitter.set_limit(1 + rng.below(paths.size - 1))
    feed(edit fitter, edit rng, paths, 2000 + rng.below(256))
    before = ids(fitter)
    fitter.set_limit(5)
    feed(edit fitter, edit rng, paths, 5000)
    expect before.all(id => ids(fitter).has(id))
    lists_only(fitter, paths)
  })

  expect parted >= 95
}

test "steady kinds keep their identifiers under a limit that leaves no room to spare" {
  set_time_limit(120s)
  kept = count_passes(1, (edit rng) => {
    kinds = draw_apart(edit rng, 2 + rng.below(2))
    var fitter = Fitter.new(1.0)
    _ = try settle(edit fitter, edit rng, kinds)
    before = ids(fitter)
    fitter.set_limit(kinds.size)
    feed(edit fitter, edit rng, kinds, 5000)
    ids(fitter) == before
  })

  expect kept == 100
}
