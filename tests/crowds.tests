// Streams with many clear kinds, and room for them all.

import humps { Fitter }
import ./service { roll_hundreds }

test "the 25 kinds begin as reported" {
  var seed = 1
  for first in [801.695, 1804.175, 2501.435] {
    expect roll_hundreds(edit seed, 25).is_near(first, 1e-9)
  }
}

test "25 kinds are all listed after 30,000 readings" {
  set_time_limit(120s)
  var fitter = Fitter.new(1.0, limit: 25), seed = 1
  for _ in 0..30_000 { fitter.add(roll_hundreds(edit seed, 25)) }
  expect fitter.humps().size == 25
  for at, hump in fitter.humps() {
    expect hump.center.is_near(100.0 * F64(at + 1), 5.0) and hump.spread < 10.0
  }
}
