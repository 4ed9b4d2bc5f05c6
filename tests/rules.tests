// Checks the rules in NOTES.md after every reading of hostile streams.

import humps { BadLimit, Fitter, Floor, Hump }
import random { Rng }

table Scale | value: F64 {
  zero      | 0.0
  denormal  | 5e-324
  tiny      | 1e-50
  one       | 1.0
  ten       | 10.0
  large     | 1e17
  largest   | 1e100
}

type Shape = bell | either_sign | whole_numbers | any_magnitude | ramp
type Length = Int where 1 <= it <= 400
type SmallLimit = Int where 1 <= it <= 4
type AskedLimit = Int where -1 <= it <= 5

// A run of readings that are `center` plus a multiple of `width`.
data Stretch { shape: Shape, center: Scale, width: Scale, length: Length }

fn Stretch.reading(self, at: Int, edit rng: Rng) -> F64 {
  multiple = match @shape {
    :bell => rng.normal()
    :either_sign => if rng.chance(0.5) { 1.0 } else { -2.0 }
    :whole_numbers => F64(rng.below(6))
    :any_magnitude => rng.normal() * 10.0.powi(-rng.below(120))
    :ramp => F64(at)
  }

  (@center.value + multiple * @width.value).clamp(-1e100, 1e100)
}

fn lowest_reading(fitter: Fitter) -> F64 {
  if fitter.long_tailed { 0.0 } else { -1e100 }
}

fn expect_sound(fitter: Fitter, probe: F64) {
  humps = fitter.humps()
  expect 1 <= humps.size <= fitter.limit
  expect humps.all(hump => hump.spread >= fitter.floor and hump.spread.is_finite())
  expect every at in 1..humps.size { humps[at - 1].center <= humps[at].center }
  expect humps.all(hump => hump.share > 0.0) and humps.sum(hump => hump.share).is_near(1.0, 1e-12)

  memberships = fitter.memberships(probe)
  expect memberships.map(one => one.id) == humps.map(hump => hump.id)
  expect memberships.all(one => 0.0 <= one.probability <= 1.0)
  expect memberships.sum(one => one.probability).is_near(1.0, 1e-12)
  best = memberships.max_by(one => one.probability) else panic("there are humps")
  likeliest = fitter.likeliest(probe)
  expect memberships.any(one => one.id == likeliest and one.probability == best.probability)

  boundaries = fitter.boundaries()
  expect boundaries.all(one => one.at.is_finite() and one.below != one.above)
  for at in 1..boundaries.size {
    expect boundaries[at - 1].at < boundaries[at].at
    expect boundaries[at - 1].above == boundaries[at].below
  }

  if fitter.long_tailed {
    expect humps.all(hump => 0.0 <= hump.center <= 1e100)
    expect boundaries.all(one => 0.0 <= one.at <= 1e100)
  }

  // Where two humps are each the likeliest at their own centers, one has to give way.
  leaders = Set.of(humps.filter_map(hump => fitter.likeliest(hump.center.clamp(-1e100, 1e100))))
  if leaders.size > 1 { expect not boundaries.is_empty() }
}

fn expect_sound_percentiles(fitter: Fitter) {
  for hump in fitter.humps() {
    readings = [5e-324, 0.05, 0.5, 0.95, 1.0.nextafter(0.0)].filter_map(fraction => {
      fitter.percentile(hump.id, fraction)
    })

    expect readings.size == 5 and readings.is_sorted()
    expect readings.all(reading => lowest_reading(fitter) <= reading <= 1e100)
    expect readings[2] == hump.center.clamp(-1e100, 1e100)
  }
}

fn ask_for_limit(edit fitter: Fitter, limit: Int) {
  before = copy fitter
  if limit < max(1, before.humps().size) {
    expect fitter.set_limit(limit) fails BadLimit { .. }
    expect fitter.limit == before.limit
  } else {
    fitter.set_limit(limit)
    expect fitter.limit == limit
  }

  expect fitter.count == before.count and fitter.humps() == before.humps()
  expect fitter.boundaries() == before.boundaries()
}

// The `asked_limits` are tried in turn, one before every 50th reading.
fn run(
  stretches: [Stretch],
  floor: Floor,
  limit: Int,
  memory: Int,
  seed: Int,
  long_tailed: Bool = false,
  asked_limits: [AskedLimit] = [],
) {
  var fitter = Fitter.new(floor, limit, memory, long_tailed), rng = random.new(seed)
  var listed = Set<Int>(), retired = Set<Int>()
  for stretch in stretches {
    for at in 0..stretch.length {
      if not asked_limits.is_empty() and fitter.count % 50 == 0 {
        ask_for_limit(edit fitter, asked_limits[fitter.count / 50 % asked_limits.size])
      }

      drawn = stretch.reading(at, edit rng)
      reading = if long_tailed { drawn.abs() } else { drawn }
      fitter.add(reading)
      expect_sound(fitter, if at % 2 == 0 { reading } else { lowest_reading(fitter) })

      ids = Set.of(fitter.humps().map(hump => hump.id))
      expect ids.size == fitter.humps().size and not ids.has_any(retired)
      expect (ids.size - listed.size).abs() <= 1
      retired.add_all(listed.difference(ids))
      listed = ids
    }

    expect_sound_percentiles(fitter)
    for id in retired { expect fitter.percentile(id, 0.5) is none }
  }
}

test "the rules hold on any stream" (
  stretches: [Stretch; 5],
  floor: Scale,
  limit: SmallLimit,
  seed: u8,
) {
  set_time_limit(120s)
  run(stretches, max(floor.value, 1e-50), limit, 256, seed)
}

test "the rules hold with no limit to speak of, and with any memory" (
  stretches: [Stretch; 5],
  floor: Scale,
  forgets: Bool,
  seed: u8,
) {
  set_time_limit(120s)
  memory = if forgets { 1000 } else { Int.max_value() }
  run(stretches, max(floor.value, 1e-50), Int.max_value(), memory, seed)
}

test "the rules hold on any stream that a long-tailed fitter accepts" (
  stretches: [Stretch; 5],
  floor: Scale,
  limit: SmallLimit?,
  forgets: Bool,
  seed: u8,
) {
  set_time_limit(120s)
  memory = if forgets { 256 } else { Int.max_value() }
  run(stretches, max(floor.value, 1e-50), limit else Int.max_value(), memory, seed, true)
}

test "the rules hold while the limit keeps changing" (
  stretches: [Stretch; 5],
  floor: Scale,
  asked_limits: [AskedLimit; 7],
  long_tailed: Bool,
  seed: u8,
) {
  set_time_limit(120s)
  run(stretches, max(floor.value, 1e-50), 5, 256, seed, long_tailed, asked_limits)
}

test "no hump is added for readings that never come again" {
  // These would be a fine second hump, and a trial is built from them when the round ends at 1,024.
  var fitter = Fitter.new(0.01, long_tailed: each(false, true)), rng = random.new(each(0..5))
  for at in 0..3000 {
    place = rng.normal() + if 1014 <= at < 1024 { 50.0 } else { 0.0 }
    fitter.add(if fitter.long_tailed { (5.0 + place).exp() } else { place })
    expect fitter.humps().size == 1
  }
}

test "humps that are a float or two apart have a boundary" {
  stretches = [
    Stretch { shape: :ramp, center: :large, width: :tiny, length: 6 },
    Stretch { shape: :whole_numbers, center: :large, width: :ten, length: 125 },
    Stretch { shape: :whole_numbers, center: :large, width: :ten, length: 125 },
    Stretch { shape: :whole_numbers, center: :largest, width: :denormal, length: 128 },
    Stretch { shape: :either_sign, center: :large, width: :zero, length: 217 },
  ]

  run(stretches, 1.0, 4, 256, 227)
}
