// Streams in which a few wild readings come among kinds that don't change.

import humps { Fitter }
import random { Rng }
import ./helpers/kinds { Kind, draw_apart, draw_wild, fast_and_slow, kind }
import ./helpers/paths { draw_paths, path }
import ./helpers/rolls { Service, roll_paths, with_slow_path }
import ./helpers/streams {
  count_passes, expect_humps, feed, given, ids, ids_of, long_tailed_fitter, settle,
}

fn settled(seed: Int, slow_percent: Int) -> Service {
  var service = Service { seed, slow_percent }
  service.run_until(6000)
  expect service.fitter.humps().size == 2
  service
}

fn expect_sharp(service: Service, before: [Int]) {
  [fast, slow, ..] = service.fitter.humps() else panic("there are two humps")
  expect [fast.id, slow.id] == before
  expect fast.center.is_near(12.0, 0.5) and slow.center.is_near(90.0, 15.0) and slow.spread <= 22.5
}

// Runs until reading `last`, and expects the two paths to be sharp after each reading on the way.
// `timeout` is given a reading's number, and says what replaces that reading.
fn stay_sharp(edit service: Service, last: Int, timeout: fn(Int) -> F64?) {
  before = ids(service.fitter)
  for count in service.fitter.count + 1..=last {
    if timeout(count) is some(value) {
      service.replace_next(value)
    } else {
      service.run_until(count)
    }

    expect_sharp(service, before)
  }

  expect service.fitter.count == last
}

test "the rolled readings with a 2% slow path are the ones that were reported" {
  var service = Service { seed: 1, slow_percent: 2 }
  for reading in [11.8, 12.0, 15.4, 14.8] { expect service.reading(none).is_near(reading, 1e-9) }
}

test "five timeouts in a row leave the slow path sharp" {
  var service = settled(1, 2)
  stay_sharp(edit service, 8000, count => if count <= 6005 { 3000.0 } else { none })
  expect service.fitter.humps().size == 2
}

test "five scattered timeouts of different sizes leave the slow path sharp" {
  timeouts =
    Map.of_pairs([(6001, 3000.0), (6151, 800.0), (6301, 30000.0), (6451, 500.0), (6601, 1500.0)])
  var service = settled(1, 5)
  stay_sharp(edit service, 8000, count => try timeouts.get(count))
  expect service.fitter.humps().size == 2
}

test "a timeout in every 1,000 readings leaves the slow path sharp" {
  var service = settled(2, 2)
  stay_sharp(edit service, 20_000, count => if count % 1000 == 1 { 30000.0 } else { none })
  expect service.fitter.humps()[2..].all(hump => hump.center.is_near(30000.0, 1.0))
}

test "timeouts that keep coming get a hump of their own" {
  var service = settled(1, 2)
  before = ids(service.fitter)
  used = service.ever_listed
  for count in 6001..9000 by 20 {
    service.replace_next(3000.0)
    service.run_until(count + 19)
  }

  expect_sharp(service, before)
  [_, _, timeouts] = service.fitter.humps() else panic("there are three humps")
  expect timeouts.center.is_near(3000.0, 1.0) and 0.04 <= timeouts.share <= 0.06
  expect not used.has(timeouts.id)
}

// Whether settled kinds are sharp just after each wild reading, and at every hundredth other one.
// Five come in every 1,000, `step` apart, and they're either all alike or each drawn afresh.
fn withstands(edit rng: Rng, kinds: [Kind], limit: Int, most: F64, step: Int, count: Int) -> Bool? {
  var fitter = Fitter.new(1.0, limit)
  before = (try settle(edit fitter, edit rng, kinds)).ids
  is_repeated = rng.chance(0.3)
  var wild = draw_wild(edit rng, kinds, most)
  for at in 0..count {
    is_wild = at % 1000 % step == 0 and at % 1000 < 5 * step
    if is_wild and not is_repeated { wild = draw_wild(edit rng, kinds, most) }
    if is_wild { fitter.add(wild) } else { feed(edit fitter, edit rng, kinds, 1) }
    if (is_wild or at % 100 == 0) and ids_of(fitter, kinds, :sharp) != before { return false }
  }

  true
}

test "wild readings blur no hump, whatever the kinds, the limit, and their size and timing" {
  set_time_limit(120s)
  sharp = count_passes(each(0..3), (edit rng) => {
    size = 1 + rng.below(4)
    kinds = draw_apart(edit rng, size)
    limit = if rng.chance(0.3) { size } else { 5 }
    most = [12.0, 100.0, 1e4, 1e90][rng.below(4)]
    step = [1, 40, 200][rng.below(3)]
    withstands(edit rng, kinds, limit, most, step, 4000)
  })

  expect sharp >= 95
}

test "no wider hump wins a trial on readings that are only just wild, however long they come" {
  set_time_limit(120s)
  (slow, limit) = each((kind(90.0, 15.0, 0.02), 5), (kind(24.0, 2.0, 0.02), 2))
  kinds = [kind(12.0, 2.0, 0.98), slow]
  expect count_passes(1, (edit rng) => withstands(edit rng, kinds, limit, 14.0, 200, 10_000)) >= 95
}

test "a wild reading makes no hump and spoils none, even if it comes first" {
  wild_at = each(0, 20, 2900)
  var fitter = Fitter.new(0.1), rng = random.new(1)
  for at in 0..3000 {
    if at == wild_at { fitter.add(1e9) } else { feed(edit fitter, edit rng, fast_and_slow(), 1) }
  }

  expect_humps(fitter, fast_and_slow())
}

test "five timeouts leave a long-tailed slow path sharp" {
  readings = roll_paths(8000, (number, roll) => {
    if 6001 <= number <= 6005 {
      path(60000.0, 0.0)
    } else {
      with_slow_path(path(5.0, 0.4), 5, roll)
    }
  })

  var fitter = given(long_tailed_fitter(), readings[..5999]), before = List<Int>()
  for reading in readings[5999..] {
    fitter.add(reading)
    if fitter.count == 6000 { before = ids(fitter) }
    [_, slow] = fitter.humps() else panic("there are two humps")
    expect ids(fitter) == before and 90.0 <= slow.center <= 150.0 and slow.spread <= 150.0
  }
}

test "five wild readings in every 1,000 blur no long-tailed hump" {
  set_time_limit(120s)
  sharp = count_passes(2, (edit rng) => {
    var fitter = long_tailed_fitter(), paths = draw_paths(edit rng, 3, 6.0)
    before = (try settle(edit fitter, edit rng, paths, :close)).ids
    kinds = paths.map(one => one.on_scale())
    step = [1, 40, 200][rng.below(3)]
    for number in 1..=15 {
      fitter.add(draw_wild(edit rng, kinds, 100.0, lowest: 0.0).exp() - 1.0)
      if ids_of(fitter, paths, :sharp) != before { return false }
      feed(edit fitter, edit rng, paths, if number % 5 == 0 { 999 - 4 * step } else { step - 1 })
    }

    true
  })

  expect sharp >= 95
}
