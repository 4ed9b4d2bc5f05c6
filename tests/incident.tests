// Streams in which an incident adds a new kind of reading, while the old kinds keep coming.

import ./helpers/rolls { Incident, Service }
import ./helpers/streams { expect_centers, ids }

test "the rolled readings are the ones that were reported" {
  var service = Service { seed: 3, slow_percent: 5 }
  for reading in [14.8, 10.8, 12.3, 10.5] { expect service.reading(none).is_near(reading, 1e-9) }
}

test "the slow path keeps its identifier through an incident, which gets a fresh one" {
  (seed, slow_percent, incident, range) = each(
    (3, 5, Incident { base: 350.0, scale: 3.0 }, (485.0, 515.0)),
    (3, 2, Incident { base: 350.0, scale: 3.0 }, (485.0, 515.0)),
    (6, 2, Incident { base: 3000.0, scale: 0.0 }, (2999.0, 3001.0)),
    (3, 5, Incident { base: 150.0, scale: 1.0 }, (190.0, 210.0)),
  )

  var service = Service { seed, slow_percent }
  service.run_until(6000)
  before = ids(service.fitter)
  used = service.ever_listed
  expect before.size == 2

  service.run_until(9000, incident)
  expect_centers(service.fitter, [(11.5, 12.5), (80.0, 100.0), range])
  expect ids(service.fitter)[..2] == before and not used.has(ids(service.fitter)[2])
}

test "the slow path still has its identifier when the incident is over" {
  var service = Service { seed: 3, slow_percent: 5 }
  service.run_until(6000)
  before = ids(service.fitter)
  service.run_until(9000, Incident { base: 350.0, scale: 3.0 })
  service.run_until(12_000)
  expect_centers(service.fitter, [(11.5, 12.5), (80.0, 100.0)])
  expect ids(service.fitter) == before
}

test "an incident where the slow path used to be doesn't get its identifier" {
  var service = Service { seed: 1, slow_percent: 5 }
  service.run_until(6000)
  before = ids(service.fitter)
  for count in 6001..=26_000 {
    service.drift = F64(count - 6000) / 100.0
    service.run_until(count)
  }

  service.run_until(30_000)
  used = service.ever_listed
  service.run_until(33_000, Incident { base: 40.0, scale: 1.0 })
  expect_centers(service.fitter, [(11.5, 12.5), (80.0, 100.0), (280.0, 300.0)])
  after = ids(service.fitter)
  expect [after[0], after[2]] == before and not used.has(after[1])
}
