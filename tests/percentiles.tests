// The readings that have a given fraction of a hump below them.

import humps { BadFraction, Fitter }
import random
import ./helpers/kinds { fast_and_slow }
import ./helpers/streams { feed, given }

fn expect_percentile(fitter: Fitter, id: Int, fraction: F64, expected: F64, tolerance: F64) {
  expect fitter.percentile(id, fraction) is some(found) and found.is_near(expected, tolerance)
}

test "an ordinary hump's percentiles are those of its bell curve" {
  fitter = given(Fitter.new(1.0), [1.0, 7.0])
  expect fitter.humps().map(hump => (hump.center, hump.spread)) == [(4.0, 3.0)]
  expect_percentile(fitter, 1, 0.01, -2.9790, 5e-5)
  expect fitter.percentile(1, 0.5) == 4.0
  expect_percentile(fitter, 1, 0.975, 9.8799, 5e-5)
}

test "each identifier has its own hump's percentiles" {
  var fitter = Fitter.new(0.1), rng = random.new(each(0..3))
  feed(edit fitter, edit rng, fast_and_slow(), 2000)
  expect fitter.humps().size == 2
  for hump in fitter.humps() {
    expect fitter.percentile(hump.id, 0.5) == hump.center
    expect_percentile(fitter, hump.id, 0.95, hump.center + 1.644853627 * hump.spread, 1e-6)
  }
}

test "a fraction that isn't strictly between 0 and 1 is refused, whatever the identifier" {
  fitter = given(Fitter.new(1.0), [1.0, 7.0][..each(0, 2)])
  fraction = each(0.0, -0.0, 1.0, -0.5, 95.0, F64.nan(), F64.infinity())
  expect fitter.percentile(each(1, 2), fraction) fails BadFraction { .. }
}

test "a refusal names the range and the fraction" {
  expect "{BadFraction { fraction: 95.0 }}"
    == "a fraction must be strictly between 0 and 1, but got 95"
}

test "an identifier that isn't listed has no percentiles" {
  fitter = Fitter.new(1.0)
  expect fitter.percentile(1, 0.5) is none
  expect given(fitter, [1.0, 7.0]).percentile(each(-1, 0, 2), 0.5) is none
}

test "a percentile beyond the readings that are accepted is the nearest of them" {
  fitter = given(Fitter.new(1.0), [-1e100, 1e100])
  expect fitter.percentile(1, 0.01) == -1e100 and fitter.percentile(1, 0.99) == 1e100
}
