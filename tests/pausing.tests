// Streams in which a kind becomes rarer, pauses or stops.

import humps { Fitter }
import ./service { roll_kind_and_bell }
import ./streams { ids }

fn rolled(edit seed: Int, slow_percent: Int) -> F64 {
  (chosen, offset) = roll_kind_and_bell(edit seed)
  if chosen < slow_percent { 90.0 + 10.0 * offset } else { 12.0 + 2.0 * offset }
}

fn with_cold_cache(edit seed: Int) -> Fitter {
  var fitter = Fitter.new(1.0)
  for _ in 0..5000 { fitter.add(rolled(edit seed, 50)) }
  expect fitter.humps().size == 2
  fitter
}

test "the rolled readings are the ones that were reported" {
  var seed = 4
  for reading in [80.45, 13.352, 12.498] { expect rolled(edit seed, 50).is_near(reading, 1e-9) }
}

test "a slow path that falls from 50% to 2% stays listed" {
  var seed = 4, fitter = with_cold_cache(edit seed)
  before = ids(fitter)
  for _ in 0..5000 {
    fitter.add(rolled(edit seed, 2))
    expect before.all(id => ids(fitter).has(id))
  }

  [fast, slow] = fitter.humps() else panic("there are two humps")
  expect ids(fitter) == before and 11.0 <= fast.center <= 13.0
  expect 82.0 <= slow.center <= 98.0 and 0.01 <= slow.share <= 0.03
}

test "a slow path that stops is dropped" {
  var seed = 4, fitter = with_cold_cache(edit seed)
  fast = ids(fitter)[0]
  for _ in 0..2000 { fitter.add(rolled(edit seed, 0)) }
  expect ids(fitter) == [fast]
}
