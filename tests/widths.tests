// Streams in which a kind stays put, and gets narrower or wider.

import humps { Fitter }
import random { Rng }
import ./helpers/kinds { Kind, between, draw_around, kind }
import ./helpers/rolls { roll_kind_and_bell }
import ./helpers/streams { count_passes, either_fitter, expect_humps, feed, ids, ids_of, settle }

fn rolled(edit seed: Int, spread: F64) -> F64 { 200.0 + spread * roll_kind_and_bell(edit seed).1 }

test "the rolled readings are the ones that were reported" {
  var seed = 1
  for reading in [210.17, 225.05, 208.61] { expect rolled(edit seed, 30.0).is_near(reading, 1e-9) }
}

test "a kind whose jitter is fixed keeps its identifier" {
  var fitter = Fitter.new(1.0), seed = 1
  for _ in 0..3000 { fitter.add(rolled(edit seed, 30.0)) }
  [before] = ids(fitter) else panic("there is one hump")
  for _ in 0..5000 { fitter.add(rolled(edit seed, 6.0)) }
  [hump] = fitter.humps() else panic("there is one hump")
  expect hump.id == before and 199.0 <= hump.center <= 201.0 and 5.0 <= hump.spread <= 7.0
}

// Whether just the same kinds are listed, under the same identifiers, 5,000 readings after the
// first one's spread changes. It's none if they were never listed.
fn keeps_identifiers(edit rng: Rng, take kinds: List<Kind>, from: F64, to: F64) -> Bool? {
  var fitter = either_fitter(edit rng)
  kinds[0].spread = from
  before = (try settle(edit fitter, edit rng, kinds)).ids
  kinds[0].spread = to
  feed(edit fitter, edit rng, kinds, 5000)
  ids(fitter).size == kinds.size and ids_of(fitter, kinds) == before
}

test "a kind that gets narrower or wider keeps its identifier, whatever its share and company" {
  set_time_limit(120s)
  gets_wider = each(false, true)
  kept = count_passes(1, (edit rng) => {
    count = 1 + rng.below(4)
    share = if count == 1 {
      1.0
    } else if rng.chance(0.5) {
      0.9
    } else {
      between(edit rng, 0.02, 0.9)
    }

    kinds = draw_around(edit rng, share, count)
    narrow = if rng.chance(0.5) { 1.0 } else { between(edit rng, 1.0, 5.0) }
    (from, to) = if gets_wider { (narrow, 10.0) } else { (10.0, narrow) }
    keeps_identifiers(edit rng, kinds, from, to)
  })

  expect kept >= 95
}

test "a kind that gets ten times wider doesn't lose its readings to a small, wide neighbor" {
  set_time_limit(120s)
  share = each(0.03, 0.9)
  kinds = [kind(60.0, 1.0, share), kind(0.0, 10.0, 0.98 - share), kind(120.0, 10.0, 0.02)]
  expect count_passes(2, (edit rng) => keeps_identifiers(edit rng, kinds, 1.0, 10.0)) >= 95
}

test "a value that starts to vary is followed, however low the floor" {
  var fitter = Fitter.new(1e-50, limit: each(1, 5)), rng = random.new(1)
  feed(edit fitter, edit rng, [kind(0.0, 0.0)], 1000)
  feed(edit fitter, edit rng, [kind(0.0, 1.0)], 2000)
  expect_humps(fitter, [kind(0.0, 1.0)])
}
