// The example in README.md, and its table of how soon a change shows.

import humps { Fitter }
import random
import ./helpers/kinds { Kind, fast_and, fast_and_slow, kind }
import ./helpers/streams { count_passes, feed }

test "the example prints what README.md shows" {
  var fitter = Fitter.new(floor: 0.1), rng = random.new(1)
  for _ in 0..2000 {
    ms = if rng.chance(0.8) { 12.0 + 2.0 * rng.normal() } else { 90.0 + 15.0 * rng.normal() }
    fitter.add(ms)
  }

  lines = fitter.humps().map(hump => {
    "{hump.center.to_fixed(0)} ± {hump.spread.to_fixed(0)}, share {hump.share.to_fixed(1)}"
  })

  expect lines == ["12 ± 2, share 0.8", "89 ± 15, share 0.2"]
  expect fitter.boundaries().map(boundary => boundary.at.to_fixed(0)) == ["22"]
}

test "most streams show a change within half as long again as README.md calls typical" {
  set_time_limit(120s)
  fast = [kind(12.0, 2.0)]
  (before, after, typical): (List<Kind>, List<Kind>, Int) = each(
    (fast, fast_and_slow(), 70),
    (fast, fast_and(90.0, 15.0, 0.05), 300),
    (fast, fast_and(18.0, 2.0, 0.5), 400),
    (fast, fast_and(90.0, 15.0, 0.01), 1000),
    (fast, fast_and(90.0, 15.0, 0.005), 3300),
    (fast_and_slow(), fast, 600),
    (fast_and(90.0, 15.0, 0.02), fast, 1400),
  )

  shown = count_passes(1, streams: 30, (edit rng) => {
    var fitter = Fitter.new(0.1)
    feed(edit fitter, edit rng, before, 2000)
    if fitter.humps().size != before.size { return false }
    for _ in 0..typical * 3 / 2 {
      feed(edit fitter, edit rng, after, 1)
      if fitter.humps().size == after.size { return true }
    }

    false
  })

  expect shown > 15
}
