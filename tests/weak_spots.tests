// The weak spots that README.md warns of. These say what the fitter does today, and not what it
// should do, so a change that mends one should change its test and README.md too.

import humps { Fitter }
import ./helpers/rolls { roll_kind_and_bell }

fn on_a_schedule(period: Int) -> Fitter {
  var fitter = Fitter.new(1.0), seed = 1
  for count in 1..=20_000 {
    (_, offset) = roll_kind_and_bell(edit seed)
    fitter.add(if count % period == 0 { 2000.0 + 100.0 * offset } else { 12.0 + 2.0 * offset })
  }

  fitter
}

test "a kind that comes every 100th reading is found, but not one that comes every 150th" {
  expect on_a_schedule(100).humps() is [_, rare] and 1900.0 <= rare.center <= 2100.0
  expect on_a_schedule(150).humps() is [common] and 11.0 <= common.center <= 13.0
}

fn roll_with_timeouts(edit seed: Int) -> F64 {
  (chosen, offset) = roll_kind_and_bell(edit seed)
  if chosen < 3 { return 30_000.0 }
  if chosen <= 22 { 90.0 + 10.0 * offset } else { 12.0 + 2.0 * offset }
}

fn with_timeouts(limit: Int) -> Fitter {
  var fitter = Fitter.new(1.0, limit), seed = 1
  for _ in 0..10_000 { fitter.add(roll_with_timeouts(edit seed)) }
  fitter
}

test "the stream with timeouts begins as reported" {
  var seed = 1
  for first in [93.39, 13.67, 12.574] { expect roll_with_timeouts(edit seed).is_near(first, 1e-9) }
}

test "a full fitter all but hides a far kind, which one with room lists" {
  [_, shared] = with_timeouts(limit: 2).humps() else panic("there are two humps")
  expect 100.0 <= shared.center <= 110.0 and 55.0 <= shared.spread <= 75.0

  [_, slow, timeouts] = with_timeouts(limit: 3).humps() else panic("there are three humps")
  expect 87.0 <= slow.center <= 93.0 and 8.0 <= slow.spread <= 12.0
  expect timeouts.center.is_near(30_000.0, 1.0) and timeouts.spread == 1.0
}

test "a long-tailed fitter splits a symmetric kind, which an ordinary one doesn't" {
  (long_tailed, size) = each((false, 1), (true, 2))
  var fitter = Fitter.new(1.0, long_tailed: long_tailed), seed = 1
  for _ in 0..20_000 { fitter.add(12.0 + 2.0 * roll_kind_and_bell(edit seed).1) }
  expect fitter.humps().size == size and fitter.humps().all(hump => 10.0 <= hump.center <= 13.0)
}
