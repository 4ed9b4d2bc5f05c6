// Rolls the streams that users have reported, by the recipe that they gave.

import humps { Fitter }
import ./paths { Path, path }
import ./streams { ids }

// A service with a fast path and a slow path, whose readings are rolled from a seed.
pub data Service {
  fitter: Fitter = Fitter.new(1.0),
  seed: Int,
  slow_percent: Int,
  // How much the slow path has drifted up.
  drift: F64 = 0.0,
  ever_listed: Set<Int> = Set(),
}

// The incident's readings are `base` plus `scale` times the roll.
pub data Incident { base: F64, scale: F64 }

fn roll(edit seed: Int, sides: Int) -> Int {
  seed = 16807 * seed % 2147483647
  seed % sides
}

// A number below `sides`, which chooses a reading's kind, and one from a standard bell curve.
pub fn roll_kind_and_bell(edit seed: Int, sides: Int = 100) -> (Int, F64) {
  kind = roll(edit seed, sides)
  var total = 0
  for _ in 0..12 { total += roll(edit seed, 1000) }
  (kind, F64(total - 5994) / 1000.0)
}

// A reading of one of `count` equal kinds, at 100, 200 and so on.
pub fn roll_hundreds(edit seed: Int, count: Int) -> F64 {
  (kind, bell) = roll_kind_and_bell(edit seed, count)
  100.0 * F64(1 + kind) + 5.0 * bell
}

pub fn Service.reading(edit self, incident: Incident?) -> F64 {
  kind = roll(edit @seed, 200)
  var total = 0.0
  for _ in 0..4 { total += F64(roll(edit @seed, 26)) }
  if incident is some(newcomer) and kind >= 100 { return newcomer.base + newcomer.scale * total }
  if kind % 100 < @slow_percent { 40.0 + total + @drift } else { 7.0 + total / 10.0 }
}

pub fn Service.run_until(edit self, count: Int, incident: Incident? = none) {
  while @fitter.count < count {
    reading = @reading(incident)
    @fitter.add(reading)
    @ever_listed.extend(ids(@fitter))
  }
}

// Adds `value` in place of the next reading, which still makes its rolls.
pub fn Service.replace_next(edit self, value: F64) {
  _ = @reading(none)
  @fitter.add(value)
  @ever_listed.extend(ids(@fitter))
}

// Whole milliseconds. `choose` is given a reading's number and a roll of 100.
pub fn roll_paths(count: Int, choose: fn(Int, Int) -> Path) -> List<F64> {
  var seed = 1, readings = List<F64>()
  for number in 1..=count {
    (roll, offset) = roll_kind_and_bell(edit seed)
    readings.push(choose(number, roll).reading(offset).round())
  }

  readings
}

pub fn with_slow_path(fast: Path, slow_percent: Int, roll: Int) -> Path {
  if roll < slow_percent { path(120.0, 0.6) } else { fast }
}
