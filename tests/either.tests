// A helper that gives the same kinds to either sort of fitter, as bell curves on its own scale.

import humps { Fitter, Limit }
import random { Rng }
import ./paths { hump_on_scale }
import ./streams { Kind, between, draw, ids, kind }

// On a long-tailed fitter, a place of 0 is at `origin` on the scale, and one of 1 is `unit` higher.
// That leaves room for places from -200 to 4,000.
const origin = 15.0
const unit = 0.05

pub data Either { fitter: Fitter }

pub fn Either.new(edit rng: Rng, limit: Limit = 5) -> Either {
  long_tailed = rng.chance(0.5)
  Either {
    fitter: Fitter.new(if long_tailed { 1.0 } else { 0.1 }, limit, long_tailed: long_tailed),
  }
}

pub fn Either.add(edit self, place: F64) {
  @fitter.add(if @fitter.long_tailed { (origin + unit * place).expm1() } else { place })
}

pub fn Either.feed(edit self, edit rng: Rng, kinds: [Kind], count: Int) {
  for _ in 0..count { @add(draw(edit rng, kinds)) }
}

pub fn Either.ids(self) -> List<Int> { ids(@fitter) }

// The humps, in the kinds' own terms.
pub fn Either.shapes(self) -> List<Kind> {
  @fitter.humps().map(hump => {
    if not @fitter.long_tailed { return kind(hump.center, hump.spread, hump.share) }
    Kind { center, spread, share } = hump_on_scale(hump)
    kind((center - origin) / unit, spread / unit, share)
  })
}

// For each kind, the hump that is within two spreads of it and less than three times as wide.
pub fn Either.ids_of(self, kinds: [Kind]) -> List<Int?> {
  kinds.map(one => {
    at = try @shapes().find_where(hump => {
      hump.center.is_near(one.center, 2.0 * one.spread) and hump.spread < 3.0 * one.spread
    })

    @ids()[at]
  })
}

pub fn Either.lists(self, wanted: [Int?]) -> Bool {
  listed = @ids()
  wanted.all(id => id is some(one) and listed.has(one))
}

// Feeds the kinds until each has been listed for 2,000 readings, and returns their identifiers.
// It's none if they haven't all been found in time.
pub fn Either.settle(edit self, edit rng: Rng, kinds: [Kind]) -> List<Int?>? {
  var steady = 0
  needed = 2000 + rng.below(256)
  while steady < needed or not @lists(@ids_of(kinds)) {
    if @fitter.count >= 10_000 { return none }
    before = @ids()
    @feed(edit rng, kinds, 10)
    steady = if @ids() == before and before.size == kinds.size { steady + 10 } else { 0 }
  }

  @ids_of(kinds)
}

// Kinds in any order, each six spreads or a little more from the next. The first has a spread of 10
// and the given share, the second takes what is left, and any others have 2 to 4%.
pub fn draw_around(edit rng: Rng, share: F64, count: Int) -> List<Kind> {
  var kinds = List.filled_by(count, _ => {
    kind(0.0, [1.0, 10.0, 10.0, 30.0][rng.below(4)], between(edit rng, 0.02, 0.04))
  })

  kinds[0] = kind(0.0, 10.0, share)
  if count > 1 { kinds[1].share += 1.0 - kinds.sum(one => one.share) }

  var order = List.filled_by(count, at => at)
  rng.shuffle(edit order)
  gap = if rng.chance(0.5) { 6.0 } else { between(edit rng, 6.0, 20.0) }
  for rank, at in order {
    for below in order[..rank] {
      clear = kinds[below].center + gap * max(kinds[at].spread, kinds[below].spread)
      kinds[at].center = max(kinds[at].center, clear)
    }
  }

  kinds
}
