// The readings that have a given fraction of a hump below them.

import humps { BadFraction, Fitter }
import random
import ./helpers/kinds { fast_and_slow }
import ./helpers/streams { feed, given, long_tailed_fitter, percentile_of }

fn expect_percentile(fitter: Fitter, id: Int, fraction: F64, expected: F64, tolerance: F64) {
  expect fitter.percentile(id, fraction) is some(found) and found.is_near(expected, tolerance)
}

test "an ordinary hump's percentiles are those of its bell curve" {
  fitter = given(Fitter.new(1.0), [1.0, 7.0])
  expect fitter.humps().map(hump => (hump.center, hump.spread)) == [(4.0, 3.0)]
  expect_percentile(fitter, 1, 0.01, -2.9790, 5e-5)
  expect fitter.percentile(1, 0.5) == 4.0
  expect_percentile(fitter, 1, 0.975, 9.8799, 5e-5)
}

test "each identifier has its own hump's percentiles" {
  var fitter = Fitter.new(0.1), rng = random.new(each(0..3))
  feed(edit fitter, edit rng, fast_and_slow(), 2000)
  expect fitter.humps().size == 2
  for hump in fitter.humps() {
    expect fitter.percentile(hump.id, 0.5) == hump.center
    expect_percentile(fitter, hump.id, 0.95, hump.center + 1.644853627 * hump.spread, 1e-6)
  }
}

test "a fraction that isn't strictly between 0 and 1 is refused, whatever the identifier" {
  fitter = given(Fitter.new(1.0), [1.0, 7.0][..each(0, 2)])
  fraction = each(0.0, -0.0, 1.0, -0.5, 95.0, F64.nan(), F64.infinity())
  expect fitter.percentile(each(1, 2), fraction) fails BadFraction { .. }
}

test "a refusal names the range and the fraction" {
  expect "{BadFraction { fraction: 95.0 }}"
    == "a fraction must be strictly between 0 and 1, but got 95"
}

test "an identifier that isn't listed has no percentiles" {
  fitter = Fitter.new(1.0)
  expect fitter.percentile(1, 0.5) is none
  expect given(fitter, [1.0, 7.0]).percentile(each(-1, 0, 2), 0.5) is none
}

test "a percentile beyond the readings that are accepted is the nearest of them" {
  fitter = given(Fitter.new(1.0), [-1e100, 1e100])
  expect fitter.percentile(1, 0.01) == -1e100 and fitter.percentile(1, 0.99) == 1e100
}

test "long-tailed percentiles are right to a millionth of a standard deviation, at any width" {
  (low, high) = each((5e11 - 500.0, 5e11 + 500.0), (900.0, 1100.0), (1e8, 1e10), (1e40, 1e54))
  (fraction, score) = each(
    (1e-9, -5.997807015008),
    (0.3, -0.524400512708),
    (0.95, 1.644853626951),
    (1.0 - 1e-9, 5.997807019602),
  )

  fitter = given(long_tailed_fitter(), [low, high])
  [hump] = fitter.humps() else panic("there is one hump")
  deviation = (hump.spread / (hump.center + 1.0)).log1p()
  expect deviation.is_near(((high + 1.0) / (low + 1.0)).ln() / 2.0, 1e-5 * deviation)
  offset = ((percentile_of(fitter, hump, fraction) + 1.0) / (hump.center + 1.0)).ln()
  expect offset.is_near(score * deviation, 1e-6 * deviation)
}

test "the widest long-tailed hump has a finite spread, and percentiles that the fitter would accept" {
  fitter = given(long_tailed_fitter(each(1e-50, 1.0)), [0.0, 1e100, 1e100])
  [hump] = fitter.humps() else panic("there is one hump")
  expect hump.spread.is_finite() and hump.spread > 1e100
  expect percentile_of(fitter, hump, 1e-9) == 0.0 and percentile_of(fitter, hump, 0.99) == 1e100
}
