// Helpers that make up streams of readings, and compare what is found with what was put in.

import humps { Fitter }
import random { Rng }

// One kind of reading. In a list of them, the shares add up to 1.
pub data Kind { center: F64, spread: F64, share: F64 }

pub fn kind(center: F64, spread: F64, share: F64 = 1.0) -> Kind { Kind { center, spread, share } }

pub fn fast_and_slow() -> List<Kind> { [kind(12.0, 2.0, 0.8), kind(90.0, 15.0, 0.2)] }

pub fn draw(edit rng: Rng, kinds: [Kind]) -> F64 {
  chosen = kinds[rng.weighted(kinds.map(one => one.share)) else panic("a kind has a share")]
  chosen.center + chosen.spread * rng.normal()
}

// From `least` to `most`, evenly on a logarithmic scale.
pub fn between(edit rng: Rng, least: F64, most: F64) -> F64 {
  least * (most / least).pow(rng.float())
}

pub fn feed(edit fitter: Fitter, edit rng: Rng, kinds: [Kind], count: Int) {
  for _ in 0..count { fitter.add(draw(edit rng, kinds)) }
}

pub fn ids(fitter: Fitter) -> List<Int> { fitter.humps().map(hump => hump.id) }

// There is one hump for each kind, with its center and not much more than its width. The kinds are
// listed by center.
pub fn lists_only(fitter: Fitter, kinds: [Kind]) -> Bool {
  humps = fitter.humps()
  humps.size == kinds.size and every at in 0..kinds.size {
    humps[at].center.is_near(kinds[at].center, kinds[at].spread)
      and humps[at].spread < 2.5 * kinds[at].spread
  }
}

// Each hump has to be within four standard errors of its kind, for a sample of 1,000 readings. The
// kinds are listed by center.
pub fn expect_humps(fitter: Fitter, kinds: [Kind]) {
  expect fitter.humps().size == kinds.size
  for at, hump in fitter.humps() {
    Kind { center, spread, share } = kinds[at]
    error = max(spread, fitter.floor) / (1000.0 * share).sqrt()
    expect hump.center.is_near(center, 4.0 * error)
    expect hump.spread.is_near(max(spread, fitter.floor), 4.0 * error / 2.0.sqrt())
    expect hump.share.is_near(share, 4.0 * (share * (1.0 - share) / 1000.0).sqrt())
  }
}

// The hump that a kind's readings belong to, if it has about that kind's center and width.
pub fn id_of(fitter: Fitter, one: Kind) -> Int? {
  id = fitter.likeliest(one.center)
  hump = try fitter.humps().first_where(listed => listed.id == id)
  spread = max(one.spread, fitter.floor)
  if hump.center.is_near(one.center, 2.0 * spread) and hump.spread < 3.0 * spread {
    id
  } else {
    none
  }
}

// Feeds the kinds until each has been listed for 2,000 readings, and for part of a round or two.
// Returns the highest identifier that was listed, or none if they haven't all been found in time.
pub fn settle(edit fitter: Fitter, edit rng: Rng, kinds: [Kind]) -> Int? {
  var highest = 0, steady = 0
  needed = 2000 + rng.below(256)
  while steady < needed or kinds.any(one => id_of(fitter, one) is none) {
    if fitter.count >= 10_000 { return none }
    before = ids(fitter)
    feed(edit fitter, edit rng, kinds, 10)
    steady = if ids(fitter) == before and before.size == kinds.size { steady + 10 } else { 0 }
    highest = max(highest, ids(fitter).max() else 0)
  }

  highest
}

// Kinds in any order, each 5 to 9 of the widest spread so far beyond the one below it. All but the
// first have 2 to 6% of the readings.
pub fn draw_apart(edit rng: Rng, count: Int) -> List<Kind> {
  var kinds = List<Kind>(), center = 0.0, widest = 0.0
  for _ in 0..count {
    spread = between(edit rng, 2.0, 20.0)
    widest = max(widest, spread)
    center += between(edit rng, 5.0, 9.0) * widest
    kinds.push(kind(center, spread, between(edit rng, 0.02, 0.06)))
  }

  rng.shuffle(edit kinds)
  kinds[0].share = 1.0 - kinds[1..].sum(one => one.share)
  kinds
}

// Of the first 100 streams that have an outcome, how many pass. A stream has none if its kinds
// were never listed, so that there was nothing to keep.
pub fn count_passes(seed: Int, outcome: fn(edit Rng) -> Bool?) -> Int {
  var rng = random.new(seed), outcomes = List<Bool>()
  for _ in 0..150 {
    outcomes.push(outcome(edit rng) else continue)
    if outcomes.size == 100 { break }
  }

  expect outcomes.size == 100
  outcomes.count(is_passed => is_passed)
}
