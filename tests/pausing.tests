// Streams in which a kind becomes rarer, pauses or stops.

import humps { Fitter }
import random { Rng }
import ./helpers/kinds { Kind, between, draw_around, kind }
import ./helpers/rolls { roll_kind_and_bell }
import ./helpers/streams {
  count_passes, either_fitter, expect_humps, feed, ids, ids_of, lists, settle,
}

fn rolled(edit seed: Int, slow_percent: Int) -> F64 {
  (chosen, offset) = roll_kind_and_bell(edit seed)
  if chosen < slow_percent { 90.0 + 10.0 * offset } else { 12.0 + 2.0 * offset }
}

fn with_cold_cache(edit seed: Int) -> Fitter {
  var fitter = Fitter.new(1.0)
  for _ in 0..5000 { fitter.add(rolled(edit seed, 50)) }
  expect fitter.humps().size == 2
  fitter
}

test "the rolled readings are the ones that were reported" {
  var seed = 4
  for reading in [80.45, 13.352, 12.498] { expect rolled(edit seed, 50).is_near(reading, 1e-9) }
}

test "a slow path that falls from 50% to 2% stays listed" {
  var seed = 4, fitter = with_cold_cache(edit seed)
  before = ids(fitter)
  for _ in 0..5000 {
    fitter.add(rolled(edit seed, 2))
    expect before.all(id => ids(fitter).has(id))
  }

  [fast, slow] = fitter.humps() else panic("there are two humps")
  expect ids(fitter) == before and 11.0 <= fast.center <= 13.0
  expect 82.0 <= slow.center <= 98.0 and 0.01 <= slow.share <= 0.03
}

test "a slow path that stops is dropped" {
  var seed = 4, fitter = with_cold_cache(edit seed)
  fast = ids(fitter)[0]
  for _ in 0..2000 { fitter.add(rolled(edit seed, 0)) }
  expect ids(fitter) == [fast]
}

test "two kinds that take turns in batches of 100 keep their identifiers" {
  var fitter = Fitter.new(1.0), seed = 1
  readings =
    List.filled_by(10_000, at => rolled(edit seed, if at / 100 % 2 == 0 { 0 } else { 100 }))
  for at, first in [12.678, 13.67, 12.574] { expect readings[at].is_near(first, 1e-9) }

  for reading in readings[..2000] { fitter.add(reading) }
  before = ids(fitter)
  for reading in readings[2000..] {
    fitter.add(reading)
    expect ids(fitter) == before
  }

  [fast, slow] = fitter.humps() else panic("there are two humps")
  expect 11.0 <= fast.center <= 13.0 and 87.0 <= slow.center <= 93.0
}

// The first kind has this share, and the second has the difference.
fn with_share(kinds: [Kind], share: F64) -> List<Kind> {
  var changed = copy kinds
  changed[1].share += kinds[0].share - share
  changed[0].share = share
  changed
}

// Two to four settled kinds, of which the first has from `least` to 90% of the readings. The
// fitter may be full. It's none if they were never listed.
fn settled(edit rng: Rng, least: F64) -> (Fitter, List<Kind>, List<Int?>)? {
  share = between(edit rng, least, 0.9)
  count = 2 + rng.below(3)
  kinds = draw_around(edit rng, share, count)
  var fitter = either_fitter(edit rng, if rng.chance(0.5) { count } else { 5 })
  before = (try settle(edit fitter, edit rng, kinds)).ids
  (fitter, kinds, before)
}

fn stays_listed(
  edit fitter: Fitter,
  edit rng: Rng,
  kinds: [Kind],
  wanted: [Int?],
  count: Int,
) -> Bool {
  for _ in 0..count / 10 {
    feed(edit fitter, edit rng, kinds, 10)
    if not lists(fitter, wanted) { return false }
  }

  true
}

test "every kind keeps its identifier when one falls to 2%, whatever it had and wherever it is" {
  set_time_limit(120s)
  kept = count_passes(1, (edit rng) => {
    var (fitter, kinds, before) = try settled(edit rng, 0.1)
    stays_listed(edit fitter, edit rng, with_share(kinds, 0.02), before, 5000)
      and ids_of(fitter, kinds) == before
  })

  expect kept >= 95
}

test "a pause of 400 readings is safe, whatever the kind's share" {
  set_time_limit(120s)
  kept = count_passes(2, (edit rng) => {
    var (fitter, kinds, before) = try settled(edit rng, 0.02)
    stays_listed(edit fitter, edit rng, with_share(kinds, 0.0), before, 400)
      and stays_listed(edit fitter, edit rng, kinds, before, 1000)
      and ids_of(fitter, kinds) == before
  })

  expect kept >= 95
}

test "a common kind that stops has usually gone 1,000 readings later, and only that kind" {
  set_time_limit(120s)
  gone = count_passes(3, (edit rng) => {
    var (fitter, kinds, before) = try settled(edit rng, 0.1)
    stays_listed(edit fitter, edit rng, with_share(kinds, 0.0), before[1..], 1000)
      and ids(fitter).size == kinds.size - 1
  })

  expect gone >= 80
}

test "a hump whose readings stop is dropped, and its identifier isn't used again" {
  var fitter = Fitter.new(0.1), rng = random.new(each(0..3))
  share = each(0.05, 0.3, 0.9)
  both = [kind(12.0, 2.0, 1.0 - share), kind(90.0, 15.0, share)]
  feed(edit fitter, edit rng, both, 3000)
  [fast, slow] = ids(fitter) else panic("there are two humps")

  feed(edit fitter, edit rng, [kind(12.0, 2.0)], 1000)
  expect ids(fitter) == [fast]

  feed(edit fitter, edit rng, both, 3000)
  expect_humps(fitter, both)
  expect ids(fitter)[0] == fast and ids(fitter)[1] > max(fast, slow)
}

test "a rare hump that stops is dropped, even while a common one drifts" {
  var fitter = Fitter.new(0.1), rng = random.new(each(0..3))
  feed(edit fitter, edit rng, [kind(10.0, 1.0, 0.99), kind(500.0, 20.0, 0.01)], 4000)
  [common, _] = ids(fitter) else panic("there are two humps")
  for step in 0..50 {
    feed(edit fitter, edit rng, [kind(10.0 + F64(step) / 5.0, 1.0)], 100)
  }

  expect ids(fitter) == [common]
}

test "a small hump that stops is dropped, even if its neighbor's readings are within its range" {
  var fitter = Fitter.new(1.0), rng = random.new(each(0..3))
  feed(edit fitter, edit rng, [kind(12.0, 2.0, 0.9), kind(50.0, 15.0, 0.1)], 4000)
  [fast, _] = ids(fitter) else panic("there are two humps")
  feed(edit fitter, edit rng, [kind(12.0, 2.0)], 1000)
  expect ids(fitter) == [fast]
}

test "a hump that stops is dropped within 3,000 readings, whatever its share, width and place" {
  set_time_limit(120s)
  dropped = count_passes(each(0..2), (edit rng) => {
    // It's at least two of its own spreads from the hump that goes on, and six of that one's.
    spread = between(edit rng, 1.0, 40.0)
    gap = max(6.0, between(edit rng, 2.0, 8.0) * spread)
    share = between(edit rng, 0.02, 0.4)
    stopping = kind(if rng.chance(0.5) { gap } else { -gap }, spread, share)

    var fitter = Fitter.new(0.1)
    feed(edit fitter, edit rng, [kind(0.0, 1.0, 1.0 - share), stopping], 3000)
    expect fitter.humps().size >= 2
    lasting = fitter.likeliest(0.0)
    feed(edit fitter, edit rng, [kind(0.0, 1.0)], 3000)
    fitter.humps().size == 1 and ids(fitter)[0] == lasting
  })

  expect dropped >= 95
}
