// Times the fitter on a million readings, for streams of one to five kinds.

import humps { Fitter }
import random

const count = 1_000_000

fn main() {
  for kinds in 1..=5 {
    var fitter = Fitter.new(0.01), rng = random.new(1)
    readings = List.filled_by(count, _ => 10.0 * F64(rng.below(kinds)) + rng.normal())
    start = Clock.monotonic()
    for reading in readings { fitter.add(reading) }
    micros = F64((Clock.monotonic() - start).micros()) / F64(count)
    Console.print(
      "{fitter.humps().size.with_noun("hump", "humps")}: {micros.to_fixed(2)} µs a reading"
    )
  }
}
