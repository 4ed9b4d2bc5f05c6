// Long-tailed fitters, on the streams that were reported.

import humps { BadFraction, BadReading, Fitter, Hump }
import ./helpers/kinds { Kind }
import ./helpers/paths { Path, path }
import ./helpers/rolls { roll_kind_and_bell }
import ./helpers/streams { given, ids, long_tailed_fitter, shape_of }

fn percentile(fitter: Fitter, hump: Hump, fraction: F64) -> F64 {
  fitter.percentile(hump.id, fraction) else panic("the hump is listed")
}

test "two readings make a bell curve in ln(reading + floor)" {
  fitter = given(long_tailed_fitter(), [1.0, 7.0])
  [hump] = fitter.humps() else panic("there is one hump")
  expect hump.center.is_near(3.0, 1e-9) and hump.spread.is_near(4.0, 1e-9)
  expect percentile(fitter, hump, 0.01) == 0.0 and percentile(fitter, hump, 0.5) == hump.center
  expect percentile(fitter, hump, 0.975).is_near(14.5621, 5e-5)
  expect fitter.percentile(hump.id, each(0.0, 1.0, F64.nan())) fails BadFraction { .. }
  expect fitter.percentile(hump.id + 1, 0.5) is none
}

test "a value that repeats endlessly is one hump, as narrow as the floor" {
  (value, tolerance) = each((0.0, 0.0), (-0.0, 0.0), (1000.0, 1e-6))
  [hump] =
    given(long_tailed_fitter(), List.filled(5000, value)).humps() else panic("there is one hump")
  expect hump.center.is_near(value, tolerance) and 1.0 <= hump.spread <= 1.000001
  expect 1.0.copysign(hump.center) == 1.0
}

test "the floor is the least spread in the readings' units, wherever the hump is" {
  value = each(0.0, 1e-50, 0.1, 3000.0, 1e17, 1e100)
  floor = each(1e-50, 0.25, 1e100)
  [hump] = given(long_tailed_fitter(floor), List.filled(600, value)).humps()
    else panic("there is one hump")
  expect hump.center.is_near(value, 1e-13 * value) and hump.center <= 1e100
  expect floor <= hump.spread <= 1.000001 * floor
}

test "a negative value is refused wherever NaN is, and changes nothing" {
  value = each(-1.0, -5e-324, -F64.infinity(), F64.nan(), 1.1e100)
  var fitter = given(long_tailed_fitter(), List.filled(5000, 0.0))
  before = copy fitter
  expect fitter.add(value) fails BadReading { .. }
  expect fitter.memberships(value) fails BadReading { .. }
  expect fitter.likeliest(value) fails BadReading { .. }
  expect fitter.count == 5000 and fitter.humps() == before.humps()
}

fn refusal(take fitter: Fitter, value: F64) -> Text {
  fitter.add(value) catch error { return "{error}" }
  "accepted"
}

test "a refusal gives the range of the fitter that made it" {
  expect refusal(long_tailed_fitter(), -1.0)
    == "a reading must be a number from 0 to 1e100, but got -1"
  expect refusal(long_tailed_fitter(), F64.nan())
    == "a reading must be a number from 0 to 1e100, but got NaN"
  expect refusal(Fitter.new(1.0), F64.nan())
    == "a reading must be a number from -1e100 to 1e100, but got NaN"
}

test "percentiles are right to a millionth of a standard deviation, however wide the hump" {
  (low, high) = each((5e11 - 500.0, 5e11 + 500.0), (900.0, 1100.0), (1e8, 1e10), (1e40, 1e54))
  (fraction, score) = each(
    (1e-9, -5.997807015008),
    (0.3, -0.524400512708),
    (0.95, 1.644853626951),
    (1.0 - 1e-9, 5.997807019602),
  )

  fitter = given(long_tailed_fitter(), [low, high])
  [hump] = fitter.humps() else panic("there is one hump")
  deviation = (hump.spread / (hump.center + 1.0)).log1p()
  expect deviation.is_near(((high + 1.0) / (low + 1.0)).ln() / 2.0, 1e-5 * deviation)
  offset = ((percentile(fitter, hump, fraction) + 1.0) / (hump.center + 1.0)).ln()
  expect offset.is_near(score * deviation, 1e-6 * deviation)
}

test "the widest hump has a finite spread, and percentiles that the fitter would accept" {
  fitter = given(long_tailed_fitter(each(1e-50, 1.0)), [0.0, 1e100, 1e100])
  [hump] = fitter.humps() else panic("there is one hump")
  expect hump.spread.is_finite() and hump.spread > 1e100
  expect percentile(fitter, hump, 1e-9) == 0.0 and percentile(fitter, hump, 0.99) == 1e100
}

test "memberships and the likeliest hump follow the curves on the scale" {
  fitter =
    given(long_tailed_fitter(), rolled(2000, (_, roll) => with_slow_path(path(2.0, 0.4), 20, roll)))
  reading = each(0.0, 3.0, 9.0, 12.0, 120.0)
  heights = fitter.humps().map(hump => {
    Kind { center, spread, share } = shape_of(fitter, hump)
    share / spread * (-(((reading + 1.0).ln() - center) / spread).powi(2) / 2.0).exp()
  })

  for at, membership in fitter.memberships(reading) {
    expect (membership.probability * heights.sum() / heights[at]).is_near(1.0, 1e-9)
  }

  [boundary] = fitter.boundaries() else panic("there is one boundary")
  expect fitter.memberships(boundary.at).all(one => one.probability.is_near(0.5, 1e-9))
  expect fitter.likeliest(reading)
    == if reading < boundary.at { boundary.below } else { boundary.above }
}

// Whole milliseconds. `choose` is given a reading's number and a roll of 100.
fn rolled(count: Int, choose: fn(Int, Int) -> Path) -> List<F64> {
  var seed = 1, readings = List<F64>()
  for number in 1..=count {
    (roll, offset) = roll_kind_and_bell(edit seed)
    readings.push(choose(number, roll).reading(offset).round())
  }

  readings
}

fn with_slow_path(fast: Path, slow_percent: Int, roll: Int) -> Path {
  if roll < slow_percent { path(120.0, 0.6) } else { fast }
}

test "one long-tailed path is one hump, where an ordinary fitter lists three" {
  readings = rolled(6000, (_, _) => path(20.0, 0.5))
  expect readings[..4] == [24.0, 30.0, 23.0, 10.0]
  fitter = given(long_tailed_fitter(), readings)
  [hump] = fitter.humps() else panic("there is one hump")
  expect 19.0 <= hump.center <= 21.5 and 12.0 <= hump.spread <= 14.0
  expect 43.0 <= percentile(fitter, hump, 0.95) <= 48.0 and fitter.boundaries() == []

  expect given(Fitter.new(1.0), readings).humps().size == 3
}

fn expect_slow_path(fitter: Fitter, slow: Hump) {
  expect 110.0 <= slow.center <= 130.0 and 85.0 <= slow.spread <= 110.0
  expect 0.17 <= slow.share <= 0.24 and 285.0 <= percentile(fitter, slow, 0.95) <= 355.0
}

test "a fast path of 1, 2 and 3 ms is one hump" {
  readings = rolled(6000, (_, roll) => with_slow_path(path(2.0, 0.4), 20, roll))
  expect readings[..4] == [147.0, 3.0, 2.0, 1.0]
  fitter = given(long_tailed_fitter(), readings)
  [fast, slow] = fitter.humps() else panic("there are two humps")
  expect 1.9 <= fast.center <= 2.2 and 1.0 <= fast.spread <= 1.2
  expect_slow_path(fitter, slow)
  expect fitter.boundaries() is [boundary] and 9.0 <= boundary.at <= 12.0
}

test "a fast path that is mostly 0 is one hump" {
  fitter =
    given(long_tailed_fitter(), rolled(6000, (_, roll) => with_slow_path(path(0.3, 0.4), 20, roll)))
  [fast, slow] = fitter.humps() else panic("there are two humps")
  expect 0.0 <= fast.center <= 0.2 and 1.0 <= fast.spread <= 1.1
  for reading in [0.0, 1.0, 2.0] { expect fitter.likeliest(reading) == fast.id }
  expect_slow_path(fitter, slow)
  expect fitter.boundaries() is [boundary] and 12.0 <= boundary.at <= 15.0
}

test "five timeouts leave a long-tailed slow path sharp" {
  readings = rolled(8000, (number, roll) => {
    if 6001 <= number <= 6005 {
      path(60000.0, 0.0)
    } else {
      with_slow_path(path(5.0, 0.4), 5, roll)
    }
  })

  var fitter = given(long_tailed_fitter(), readings[..5999]), before = List<Int>()
  for reading in readings[5999..] {
    fitter.add(reading)
    if fitter.count == 6000 { before = ids(fitter) }
    [_, slow] = fitter.humps() else panic("there are two humps")
    expect ids(fitter) == before and 90.0 <= slow.center <= 150.0 and slow.spread <= 150.0
  }
}

test "long-tailed paths keep their identifiers from a newcomer, which gets a fresh one" {
  readings = rolled(9000, (number, roll) => {
    if number > 6000 and roll >= 70 {
      path(20000.0, 0.2)
    } else {
      with_slow_path(path(5.0, 0.4), 5, roll)
    }
  })

  var fitter = long_tailed_fitter(), used = Set<Int>()
  for reading in readings[..6000] {
    fitter.add(reading)
    used.extend(ids(fitter))
  }

  before = ids(fitter)
  for reading in readings[6000..] { fitter.add(reading) }
  [fast, slow, newcomer] = fitter.humps() else panic("there are three humps")
  expect [fast.id, slow.id] == before and not used.has(newcomer.id)
  expect 19_000.0 <= newcomer.center <= 21_000.0 and 0.26 <= newcomer.share <= 0.34
}
