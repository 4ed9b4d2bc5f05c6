// Streams with one more steady kind than the limit, so that two kinds have to share a hump.

import humps { Fitter }
import ./service { roll_hundreds }
import ./streams { ids }

test "the six kinds begin as reported" {
  var seed = 2
  for first in [295.715, 500.675, 96.96] { expect roll_hundreds(edit seed, 6).is_near(first, 1e-9) }
}

test "six steady kinds keep their five identifiers" {
  var fitter = Fitter.new(1.0), seed = 2
  for _ in 0..10_000 { fitter.add(roll_hundreds(edit seed, 6)) }
  before = fitter.humps()
  expect before.size == 5
  for _ in 10_000..30_000 {
    fitter.add(roll_hundreds(edit seed, 6))
    expect ids(fitter) == before.map(hump => hump.id)
  }

  for at, hump in fitter.humps() { expect hump.center.is_near(before[at].center, 15.0) }
}
