// Streams in which a kind stays put, and gets narrower or wider.

import humps { Fitter }
import ./service { roll_kind_and_bell }
import ./streams { ids }

fn rolled(edit seed: Int, spread: F64) -> F64 { 200.0 + spread * roll_kind_and_bell(edit seed).1 }

test "the rolled readings are the ones that were reported" {
  var seed = 1
  for reading in [210.17, 225.05, 208.61] { expect rolled(edit seed, 30.0).is_near(reading, 1e-9) }
}

test "a kind whose jitter is fixed keeps its identifier" {
  var fitter = Fitter.new(1.0), seed = 1
  for _ in 0..3000 { fitter.add(rolled(edit seed, 30.0)) }
  [before] = ids(fitter) else panic("there is one hump")
  for _ in 0..5000 { fitter.add(rolled(edit seed, 6.0)) }
  [hump] = fitter.humps() else panic("there is one hump")
  expect hump.id == before and 199.0 <= hump.center <= 201.0 and 5.0 <= hump.spread <= 7.0
}
