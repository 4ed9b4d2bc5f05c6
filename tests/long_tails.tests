// What a long-tailed fitter accepts and lists. Its other promises are tested beside the ordinary
// fitter's.

import humps { BadFraction, BadReading, Fitter, Hump }
import ./helpers/kinds { Kind }
import ./helpers/paths { Path, draw_paths, path, path_above }
import ./helpers/rolls { roll_paths, with_slow_path }
import ./helpers/streams {
  count_passes, feed, given, lists_only, long_tailed_fitter, percentile_of, shape_of,
}

test "two readings make a bell curve in ln(reading + floor)" {
  fitter = given(long_tailed_fitter(), [1.0, 7.0])
  [hump] = fitter.humps() else panic("there is one hump")
  expect hump.center.is_near(3.0, 1e-9) and hump.spread.is_near(4.0, 1e-9)
  expect percentile_of(fitter, hump, 0.01) == 0.0
    and percentile_of(fitter, hump, 0.5) == hump.center
  expect percentile_of(fitter, hump, 0.975).is_near(14.5621, 5e-5)
  expect fitter.percentile(hump.id, each(0.0, 1.0, F64.nan())) fails BadFraction { .. }
  expect fitter.percentile(hump.id + 1, 0.5) is none
}

test "a value that repeats endlessly is one hump, as narrow as the floor" {
  (value, tolerance) = each((0.0, 0.0), (-0.0, 0.0), (1000.0, 1e-6))
  [hump] =
    given(long_tailed_fitter(), List.filled(5000, value)).humps() else panic("there is one hump")
  expect hump.center.is_near(value, tolerance) and 1.0 <= hump.spread <= 1.000001
  expect 1.0.copysign(hump.center) == 1.0
}

test "the floor is the least spread in the readings' units, wherever the hump is" {
  value = each(0.0, 1e-50, 0.1, 3000.0, 1e17, 1e100)
  floor = each(1e-50, 0.25, 1e100)
  [hump] = given(long_tailed_fitter(floor), List.filled(600, value)).humps()
    else panic("there is one hump")
  expect hump.center.is_near(value, 1e-13 * value) and hump.center <= 1e100
  expect floor <= hump.spread <= 1.000001 * floor
}

test "a negative value is refused wherever NaN is, and changes nothing" {
  value = each(-1.0, -5e-324, -F64.infinity(), F64.nan(), 1.1e100)
  var fitter = given(long_tailed_fitter(), List.filled(5000, 0.0))
  before = copy fitter
  expect fitter.add(value) fails BadReading { .. }
  expect fitter.memberships(value) fails BadReading { .. }
  expect fitter.likeliest(value) fails BadReading { .. }
  expect fitter.count == 5000 and fitter.humps() == before.humps()
}

fn refusal(take fitter: Fitter, value: F64) -> Text {
  fitter.add(value) catch error { return "{error}" }
  "accepted"
}

test "a refusal gives the range of the fitter that made it" {
  expect refusal(long_tailed_fitter(), -1.0)
    == "a reading must be a number from 0 to 1e100, but got -1"
  expect refusal(long_tailed_fitter(), F64.nan())
    == "a reading must be a number from 0 to 1e100, but got NaN"
  expect refusal(Fitter.new(1.0), F64.nan())
    == "a reading must be a number from -1e100 to 1e100, but got NaN"
}

test "memberships and the likeliest hump follow the curves on the scale" {
  fitter = given(
    long_tailed_fitter(),
    roll_paths(2000, (_, roll) => with_slow_path(path(2.0, 0.4), 20, roll)),
  )
  reading = each(0.0, 3.0, 9.0, 12.0, 120.0)
  heights = fitter.humps().map(hump => {
    Kind { center, spread, share } = shape_of(fitter, hump)
    share / spread * (-(((reading + 1.0).ln() - center) / spread).powi(2) / 2.0).exp()
  })

  for at, membership in fitter.memberships(reading) {
    expect (membership.probability * heights.sum() / heights[at]).is_near(1.0, 1e-9)
  }

  [boundary] = fitter.boundaries() else panic("there is one boundary")
  expect fitter.memberships(boundary.at).all(one => one.probability.is_near(0.5, 1e-9))
  expect fitter.likeliest(reading)
    == if reading < boundary.at { boundary.below } else { boundary.above }
}

test "one long-tailed path is one hump, where an ordinary fitter lists three" {
  readings = roll_paths(6000, (_, _) => path(20.0, 0.5))
  expect readings[..4] == [24.0, 30.0, 23.0, 10.0]
  fitter = given(long_tailed_fitter(), readings)
  [hump] = fitter.humps() else panic("there is one hump")
  expect 19.0 <= hump.center <= 21.5 and 12.0 <= hump.spread <= 14.0
  expect 43.0 <= percentile_of(fitter, hump, 0.95) <= 48.0 and fitter.boundaries() == []

  expect given(Fitter.new(1.0), readings).humps().size == 3
}

fn expect_slow_path(fitter: Fitter, slow: Hump) {
  expect 110.0 <= slow.center <= 130.0 and 85.0 <= slow.spread <= 110.0
  expect 0.17 <= slow.share <= 0.24 and 285.0 <= percentile_of(fitter, slow, 0.95) <= 355.0
}

test "a fast path of 1, 2 and 3 ms is one hump" {
  readings = roll_paths(6000, (_, roll) => with_slow_path(path(2.0, 0.4), 20, roll))
  expect readings[..4] == [147.0, 3.0, 2.0, 1.0]
  fitter = given(long_tailed_fitter(), readings)
  [fast, slow] = fitter.humps() else panic("there are two humps")
  expect 1.9 <= fast.center <= 2.2 and 1.0 <= fast.spread <= 1.2
  expect_slow_path(fitter, slow)
  expect fitter.boundaries() is [boundary] and 9.0 <= boundary.at <= 12.0
}

test "a fast path that is mostly 0 is one hump" {
  fitter = given(
    long_tailed_fitter(),
    roll_paths(6000, (_, roll) => with_slow_path(path(0.3, 0.4), 20, roll)),
  )
  [fast, slow] = fitter.humps() else panic("there are two humps")
  expect 0.0 <= fast.center <= 0.2 and 1.0 <= fast.spread <= 1.1
  for reading in [0.0, 1.0, 2.0] { expect fitter.likeliest(reading) == fast.id }
  expect_slow_path(fitter, slow)
  expect fitter.boundaries() is [boundary] and 12.0 <= boundary.at <= 15.0
}

// Of 100 streams, how many list just their paths after `count` readings.
fn count_listed(paths: [Path], is_rounded: Bool, count: Int) -> Int {
  count_passes(1, (edit rng) => {
    var fitter = long_tailed_fitter()
    feed(edit fitter, edit rng, paths.map(one => Path { ..one, is_rounded }), count)
    lists_only(fitter, paths)
  })
}

test "a rare path is found beside one that is nearly always 0" {
  set_time_limit(120s)
  fast = path(0.2, 0.4, 0.98)
  expect count_listed([fast, path_above(fast, 6.0, each(0.0, 0.4), 0.02)], true, 2000) >= 95
}

test "a path a few floors from zero is still one hump after 20,000 readings" {
  set_time_limit(120s)
  expect count_listed([path(each(2.6, 3.5), 0.4)], false, 20_000) >= 95
}

test "two rare paths are told apart, whichever side of the common one they lie" {
  set_time_limit(120s)
  shares = each([0.96, 0.02, 0.02], [0.02, 0.96, 0.02], [0.02, 0.02, 0.96], [0.05, 0.93, 0.02])
  (median, width) = each((3.0, 0.4), (50.0, 1.0))
  fast = path(median, width, shares[0])
  middle = path_above(fast, 6.0, width, shares[1])
  expect count_listed([fast, middle, path_above(middle, 6.0, width, shares[2])], true, 5000) >= 95
}

test "just the real paths are listed after 5,000 readings and after 20,000, whatever they are" {
  set_time_limit(120s)
  listed = count_passes(2, (edit rng) => {
    var fitter = long_tailed_fitter(), paths = draw_paths(edit rng, 3, 6.0)
    feed(edit fitter, edit rng, paths, 5000)
    was_listed = lists_only(fitter, paths)
    feed(edit fitter, edit rng, paths, 15_000)
    was_listed and lists_only(fitter, paths)
  })

  expect listed >= 95
}
