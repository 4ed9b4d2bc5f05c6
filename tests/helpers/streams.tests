// Feeds made-up streams to a fitter, and compares what it finds with what was put in.

import humps { Fitter, Hump, Limit }
import random { Rng }
import ./kinds { Kind, Source, kind }

// An ordinary fitter or a long-tailed one, by chance.
pub fn either_fitter(edit rng: Rng, limit: Limit = 5) -> Fitter {
  long_tailed = rng.chance(0.5)
  Fitter.new(if long_tailed { 1.0 } else { 0.1 }, limit, long_tailed: long_tailed)
}

pub fn long_tailed_fitter(floor: F64 = 1.0) -> Fitter { Fitter.new(floor, long_tailed: true) }

pub fn given(take fitter: Fitter, readings: [F64]) -> Fitter {
  for reading in readings { fitter.add(reading) }
  fitter
}

pub fn feed<S: Source>(edit fitter: Fitter, edit rng: Rng, sources: [S], count: Int) {
  chances = sources.map(source => source.chance())
  for _ in 0..count {
    chosen = rng.weighted(chances) else panic("a source has a share")
    reading = sources[chosen].reading_for(fitter, rng.normal())
    fitter.add(reading)
  }
}

pub fn ids(fitter: Fitter) -> List<Int> { fitter.humps().map(hump => hump.id) }

pub fn lists(fitter: Fitter, wanted: [Int?]) -> Bool {
  listed = ids(fitter)
  wanted.all(id => id is some(one) and listed.has(one))
}

pub fn percentile_of(fitter: Fitter, hump: Hump, fraction: F64) -> F64 {
  fitter.percentile(hump.id, fraction) else panic("the hump is listed")
}

// A hump's curve on the fitter's own scale. A long-tailed one has to have a floor of 1.
pub fn shape_of(fitter: Fitter, hump: Hump) -> Kind {
  if not fitter.long_tailed { return kind(hump.center, hump.spread, hump.share) }
  center = (hump.center + 1.0).ln()
  kind(center, (hump.center + hump.spread + 1.0).ln() - center, hump.share)
}

// How far a hump's center may be from its kind's, and how wide it may be, in the kind's spreads.
pub table Likeness | distance: F64 | width: F64 {
  rough            | 2.0           | 3.0
  close            | 1.0           | 2.5
  sharp            | 1.0           | 1.5
}

fn Likeness.holds(self, found: Kind, real: Kind) -> Bool {
  found.center.is_near(real.center, @distance * real.spread) and found.spread < @width * real.spread
}

// The hump that a source's readings belong to, if it has about that source's center and width.
pub fn id_of<S: Source>(fitter: Fitter, source: S, likeness: Likeness = :rough) -> Int? {
  real = source.shape_for(fitter)
  id = fitter.likeliest(if fitter.long_tailed { real.center.expm1() } else { real.center })
  hump = try fitter.humps().first_where(listed => listed.id == id)
  if likeness.holds(shape_of(fitter, hump), real) { id } else { none }
}

pub fn ids_of<S: Source>(fitter: Fitter, sources: [S], likeness: Likeness = :rough) -> List<Int?> {
  sources.map(source => id_of(fitter, source, likeness))
}

// Whether there is just one hump for each source, which is close to it.
pub fn lists_only<S: Source>(fitter: Fitter, sources: [S]) -> Bool {
  humps = fitter.humps()
  real = sources.map(source => source.shape_for(fitter)).sorted_by(one => one.center)
  humps.size == real.size
    and every at, hump in humps { Likeness.close.holds(shape_of(fitter, hump), real[at]) }
}

// Each hump has to be within four standard errors of its kind, for a sample of 1,000 readings. The
// kinds are listed by center.
pub fn expect_humps(fitter: Fitter, kinds: [Kind]) {
  expect fitter.humps().size == kinds.size
  for at, hump in fitter.humps() {
    Kind { center, spread, share } = kinds[at]
    error = max(spread, fitter.floor) / (1000.0 * share).sqrt()
    expect hump.center.is_near(center, 4.0 * error)
    expect hump.spread.is_near(max(spread, fitter.floor), 4.0 * error / 2.0.sqrt())
    expect hump.share.is_near(share, 4.0 * (share * (1.0 - share) / 1000.0).sqrt())
  }
}

// Each pair is the lowest and the highest that a hump's center may be.
pub fn expect_centers(fitter: Fitter, ranges: [(F64, F64)]) {
  expect fitter.humps().size == ranges.size
  for at, hump in fitter.humps() { expect ranges[at].0 <= hump.center <= ranges[at].1 }
}

// `ids` has each source's identifier, and `highest_id` is the highest that was listed on the way.
pub data Settled { ids: List<Int?>, highest_id: Int }

// Feeds the sources until each has been listed for 2,000 readings, and for part of a round or two.
// It's none if they haven't all been found in time.
pub fn settle<S: Source>(
  edit fitter: Fitter,
  edit rng: Rng,
  sources: [S],
  likeness: Likeness = :rough,
) -> Settled? {
  var highest_id = 0, steady = 0
  needed = 2000 + rng.below(256)
  while steady < needed or not lists(fitter, ids_of(fitter, sources, likeness)) {
    if fitter.count >= 10_000 { return none }
    before = ids(fitter)
    feed(edit fitter, edit rng, sources, 10)
    steady = if ids(fitter) == before and before.size == sources.size { steady + 10 } else { 0 }
    highest_id = max(highest_id, ids(fitter).max() else 0)
  }

  Settled { ids: ids_of(fitter, sources, likeness), highest_id }
}

// How many of the first `streams` that have an outcome pass. A stream has none if its kinds were
// never listed, so that there was nothing to keep.
pub fn count_passes(seed: Int, streams: Int = 100, outcome: fn(edit Rng) -> Bool?) -> Int {
  var rng = random.new(seed), outcomes = List<Bool>()
  for _ in 0..streams * 3 / 2 {
    outcomes.push(outcome(edit rng) else continue)
    if outcomes.size == streams { break }
  }

  expect outcomes.size == streams
  outcomes.count(is_passed => is_passed)
}
