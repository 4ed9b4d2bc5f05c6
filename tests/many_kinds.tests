// Streams with many clear kinds, and room for them all.

import humps { Fitter }
import random
import ./helpers/kinds { Kind, between, kind }
import ./helpers/rolls { roll_hundreds }
import ./helpers/streams { either_fitter, expect_humps, feed, ids, ids_of }

test "the 25 kinds begin as reported" {
  var seed = 1
  for first in [801.695, 1804.175, 2501.435] {
    expect roll_hundreds(edit seed, 25).is_near(first, 1e-9)
  }
}

test "25 kinds are all listed after 30,000 readings" {
  set_time_limit(120s)
  var fitter = Fitter.new(1.0, limit: 25), seed = 1
  for _ in 0..30_000 { fitter.add(roll_hundreds(edit seed, 25)) }
  expect fitter.humps().size == 25
  for at, hump in fitter.humps() {
    expect hump.center.is_near(100.0 * F64(at + 1), 5.0) and hump.spread < 10.0
  }
}

// These streams are slow, so there are only a few, and each has to pass.
test "every kind is listed, however many there are and however they are spaced" {
  set_time_limit(480s)
  count = each(25, 22, 15)
  (least_gap, most_gap) = each((20.0, 20.0), (50.0, 50.0), (20.0, 100.0))
  var rng = random.new(count + (most_gap.to_int() else 0)), kinds = List<Kind>(), center = 0.0
  for _ in 0..count {
    kinds.push(kind(center, 1.0, 1.0 / F64(count)))
    center += between(edit rng, least_gap, most_gap)
  }

  limit = if rng.chance(0.5) { count } else { 40 }
  var fitter = either_fitter(edit rng, limit)
  feed(edit fitter, edit rng, kinds, 30_000)
  expect ids_of(fitter, kinds) == ids(fitter).map(id => some(id))
}

test "a limit above the default can be reached" {
  kinds = List.filled_by(8, i => kind(20.0 * F64(i), 1.0, 0.125))
  var fitter = Fitter.new(0.1, limit: 8), rng = random.new(each(0..3))
  feed(edit fitter, edit rng, kinds, 5000)
  expect_humps(fitter, kinds)
}
