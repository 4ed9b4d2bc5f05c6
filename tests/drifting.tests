// Streams in which a rare kind stays put while the common one drifts away from it.

import humps { Fitter }
import ./service { roll_kind_and_bell }
import ./streams { count_passes, feed, ids, kind, settle }

fn rolled(edit seed: Int, count: Int) -> F64 {
  (chosen, offset) = roll_kind_and_bell(edit seed)
  if chosen == 0 { 65.0 + offset } else { 50.0 + offset - F64(max(count - 6000, 0)) / 150.0 }
}

test "the rolled readings are the ones that were reported" {
  var seed = 1
  for reading in [50.339, 50.835, 50.287] { expect rolled(edit seed, 1).is_near(reading, 1e-9) }
}

test "both humps have their identifiers after the common one has drifted 40 spreads" {
  var fitter = Fitter.new(0.1), seed = 1
  for count in 1..=6000 { fitter.add(rolled(edit seed, count)) }
  before = ids(fitter)
  for count in 6001..=12_000 { fitter.add(rolled(edit seed, count)) }
  [common, rare] = fitter.humps() else panic("there are two humps")
  expect common.center.is_near(11.0, 2.0) and rare.center.is_near(65.0, 2.0)
  expect ids(fitter) == before
}

test "a 1% hump keeps its identifier in 98 of 100 streams, at that pace or slower" {
  set_time_limit(120s)
  (pace, direction, floor) = each((150, -1.0, 0.1), (150, 1.0, 1e-6), (300, -1.0, 0.1))
  kept = count_passes(1, (edit rng) => {
    var fitter = Fitter.new(floor)
    var kinds = [kind(0.0, 1.0, 0.99), kind(-15.0 * direction, 1.0, 0.01)]
    _ = try settle(edit fitter, edit rng, kinds)
    before = ids(fitter)
    for _ in 0..6000 {
      kinds[0].center += direction / F64(pace)
      feed(edit fitter, edit rng, kinds, 1)
    }

    ids(fitter) == before
  })

  expect kept >= 98
}
