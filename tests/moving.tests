// Streams in which a kind moves all at once, within the limit that README.md gives.

import ./service { Service }
import ./streams { ids }

test "a small slow path that moves leaves no hump where it was" {
  (slow_percent, rise) = each((2, 310.0), (3, 105.0))
  var service = Service { seed: each(1..=10), slow_percent }
  service.run_until(6000)
  [fast, _] = ids(service.fitter) else panic("there are two humps")

  service.drift = rise
  service.run_until(11_000)
  service.expect_centers([(12.0, 0.5), (90.0 + rise, 15.0)])
  expect ids(service.fitter)[0] == fast
}
