// Streams that begin with a few slow readings, which never come again.

import humps { Fitter }
import random { Rng }
import ./helpers/kinds { Kind, between, fast_and_slow, kind }
import ./helpers/paths { draw_paths }
import ./helpers/streams { count_passes, feed, lists_only, long_tailed_fitter }

// Four fast readings and then a slow one, over and over.
fn steady(at: Int) -> F64 {
  slow = [65.0, 90.0, 115.0, 87.0, 105.0, 82.0, 98.0, 75.0, 93.0]
  if at % 5 == 4 { slow[at / 5 % slow.size] } else { fast(at - at / 5) }
}

fn fast(at: Int) -> F64 {
  readings = [9.0, 12.0, 13.0, 10.0, 12.0, 14.0, 11.0, 12.0, 15.0, 11.0, 13.0]
  readings[at % readings.size]
}

fn expect_steady_answer(fitter: Fitter) {
  expect fitter.humps().size == 2 and fitter.boundaries().size == 1
  low = fitter.humps()[0]
  high = fitter.humps()[1]
  expect low.center.is_near(12.0, 0.3) and high.center.is_near(90.0, 2.0)
  expect low.spread.is_near(1.65, 0.3) and high.spread.is_near(14.3, 2.0)
  expect low.share.is_near(0.8, 0.02) and high.share.is_near(0.2, 0.02)
  expect fitter.boundaries()[0].at.is_near(21.1, 1.0)
  expect fitter.likeliest(24.0) == high.id
}

test "a cold start leaves only the steady stream's two humps" {
  (before, slow): (Int, List<F64>) = each(
    (0, [3000.0, 800.0, 400.0]),
    (0, [900.0, 500.0, 300.0, 200.0, 150.0]),
    (100, [3000.0, 800.0, 400.0]),
  )

  var fitter = Fitter.new(1.0)
  for at in 0..before { fitter.add(steady(at)) }
  for reading in slow { fitter.add(reading) }
  for count in 1..=10_000 {
    fitter.add(steady(before + count - 1))
    if count >= 1000 { expect fitter.humps().size == 2 }
    if count == 2000 { expect_steady_answer(fitter) }
  }
}

test "a cold start leaves one kind of reading as one hump" {
  var fitter = Fitter.new(1.0)
  for reading in [3000.0, 800.0, 400.0] { fitter.add(reading) }
  for count in 1..=10_000 {
    fitter.add(fast(count - 1))
    if count >= 1000 { expect fitter.humps().size == 1 }
    if count == 2000 {
      hump = fitter.humps()[0]
      expect hump.center.is_near(12.0, 0.3) and hump.spread.is_near(1.65, 0.3)
      expect fitter.boundaries() == []
    }
  }
}

test "a slow kind that keeps coming is found, even if it's the first reading" {
  var fitter = Fitter.new(1.0)
  for count in 1..=2000 {
    fitter.add(if count % 10 == 1 { 3000.0 } else { steady(count - 1) })
    if count >= 400 { expect fitter.humps().size == 3 }
  }

  last = fitter.humps()[2]
  expect last.center.is_near(3000.0, 1.0) and last.spread.is_near(1.0, 1e-9)
  expect last.share.is_near(0.1, 0.02)
}

test "with no slow readings, the steady stream's humps are found within 200 readings" {
  var fitter = Fitter.new(1.0)
  for count in 1..=2000 {
    fitter.add(steady(count - 1))
    if count >= 200 { expect fitter.humps().size == 2 }
  }

  expect_steady_answer(fitter)
}

// A drawn stream: `before` real readings, and then the slow ones, with up to `most_between` real
// ones between each and the next. Says whether just the real kinds are listed at each of `checks`
// hundredth readings, from the 1,000th after the last slow one.
fn recovers(
  take fitter: Fitter,
  edit rng: Rng,
  kinds: [Kind],
  before: Int,
  slow: [F64],
  most_between: Int = 0,
  checks: Int = 1,
) -> Bool {
  for at, reading in slow {
    feed(edit fitter, edit rng, kinds, if at == 0 { before } else { rng.below(most_between + 1) })
    fitter.add(reading)
  }

  feed(edit fitter, edit rng, kinds, 900)
  for _ in 0..checks {
    feed(edit fitter, edit rng, kinds, 100)
    if not lists_only(fitter, kinds) { return false }
  }

  true
}

// From `least` to five readings, between 150 and `most`, evenly on a logarithmic scale.
fn draw_slow(edit rng: Rng, least: Int, most: F64) -> List<F64> {
  count = least + rng.below(6 - least)
  List.filled_by(count, _ => 150.0 * (most / 150.0).pow(rng.float()))
}

test "at least 95 of 100 streams list only their real kinds, from 1,000 readings on" {
  set_time_limit(120s)
  slow: List<F64> = each([300.0], [3000.0, 800.0, 400.0], [900.0, 500.0, 300.0, 200.0, 150.0])
  before = each(0, 100, 1000)
  recovered = count_passes(1, (edit rng) => {
    recovers(Fitter.new(0.1), edit rng, fast_and_slow(), before, slow, checks: 21)
  })

  expect recovered >= 95
}

test "a few slow readings leave no hump, whatever their size, their place and the real kinds" {
  set_time_limit(120s)
  (kinds, limit): (List<Kind>, Int) = each(
    ([kind(12.0, 2.0)], 5),
    (fast_and_slow(), 5),
    ([kind(12.0, 2.0, 0.3), kind(90.0, 15.0, 0.7)], 5),
    ([kind(12.0, 2.0, 0.5), kind(40.0, 4.0, 0.3), kind(90.0, 10.0, 0.2)], 5),
    ([kind(12.0, 2.0, 0.5), kind(40.0, 4.0, 0.3), kind(90.0, 10.0, 0.2)], 3),
  )

  most_between = each(0, 100)
  recovered = count_passes(2, (edit rng) => {
    slow = draw_slow(edit rng, 1, [210.0, 3000.0, 1e9][rng.below(3)])
    before = rng.below(300)
    recovers(Fitter.new(0.1, limit), edit rng, kinds, before, slow, most_between)
  })

  expect recovered >= 95
}

test "five barely slow readings leave no hump, even if a trial meets most of them fresh" {
  set_time_limit(120s)
  most_between = each(30, 100, 250)
  recovered = count_passes(3, (edit rng) => {
    slow = draw_slow(edit rng, 5, 210.0)
    recovers(Fitter.new(0.1), edit rng, fast_and_slow(), 0, slow, most_between)
  })

  expect recovered >= 95
}

// Of 100 streams that begin with five equal slow readings, evenly spaced, how many recover.
fn recoveries(kinds: [Kind], slow: F64, between: Int) -> Int {
  count_passes(5, (edit rng) => {
    var fitter = Fitter.new(0.1)
    for _ in 0..4 {
      fitter.add(slow)
      feed(edit fitter, edit rng, kinds, between)
    }

    recovers(fitter, edit rng, kinds, 0, [slow])
  })
}

test "five enormous readings leave no hump stretched" {
  set_time_limit(120s)
  expect recoveries([kind(12.0, 2.0, 0.95), kind(90.0, 15.0, 0.05)], 1e100, each(5, 150)) >= 95
}

test "five barely slow readings leave no wide curve that lives on a real hump's tails" {
  set_time_limit(120s)
  three = [kind(12.0, 2.0, 0.5), kind(40.0, 4.0, 0.3), kind(90.0, 10.0, 0.2)]
  (kinds, slow): (List<Kind>, F64) = each((three, 150.0), (fast_and_slow(), 180.0))
  expect recoveries(kinds, slow, 150) >= 95
}

test "a cold start doesn't hold up finding many kinds, which takes a round for each" {
  kinds = List.filled_by(5, i => kind(10.0 + 20.0 * F64(i), 2.0, 0.2))
  recovered = count_passes(4, streams: 40, (edit rng) => {
    recovers(Fitter.new(0.1), edit rng, kinds, 0, [3000.0, 800.0, 400.0])
  })

  expect recovered >= 34
}

test "slow readings that stretch a small hump aren't taken for a newcomer" {
  set_time_limit(120s)
  kinds = [kind(12.0, 2.0, 0.95), kind(90.0, 15.0, 0.05)]
  recovered = count_passes(6, (edit rng) => {
    slow = draw_slow(edit rng, 5, 3000.0)
    before = 200 + rng.below(100)
    recovers(Fitter.new(0.1), edit rng, kinds, before, slow, 120)
  })

  expect recovered >= 95
}

test "a few slow readings at the start leave no hump on a long-tailed fitter" {
  set_time_limit(120s)
  recovered = count_passes(1, (edit rng) => {
    var fitter = long_tailed_fitter(), paths = draw_paths(edit rng, 3, 6.0)

    // Rare kinds may take longer than this to come into focus.
    for edit one in paths { one.share += 0.2 }
    top = paths.map(one => one.on_scale()).max_by(one => one.center) else panic("a path")
    for _ in 0..1 + rng.below(5) {
      gap = if rng.chance(0.5) { 0 } else { rng.below(100) }
      feed(edit fitter, edit rng, paths, gap)
      fitter.add((top.center + between(edit rng, 4.0, 40.0) * top.spread).exp())
    }

    feed(edit fitter, edit rng, paths, 1000)
    lists_only(fitter, paths)
  })

  expect recovered >= 95
}
