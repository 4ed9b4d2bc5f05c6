// Describes the kinds of reading that a made-up stream has.

import humps { Fitter }
import random { Rng }

// Anything that readings can be drawn from. In a list of them, the shares add up to 1.
pub trait Source {
  chance(self) -> F64

  // The reading for this fitter that is `offset` standard deviations above the middle.
  reading_for(self, fitter: Fitter, offset: F64) -> F64

  // The curve that this fitter should find, on its own scale.
  shape_for(self, fitter: Fitter) -> Kind
}

// A bell curve on the scale of either sort of fitter.
pub data Kind { center: F64, spread: F64, share: F64 }

pub fn kind(center: F64, spread: F64, share: F64 = 1.0) -> Kind { Kind { center, spread, share } }

// On a long-tailed fitter, a place of 0 is at `origin` on the scale, and one of 1 is `unit` higher.
// That leaves room for places from -200 to 4,000.
const origin = 15.0
const unit = 0.05

// The reading that a fitter is given for a place among kinds.
pub fn reading_at(fitter: Fitter, place: F64) -> F64 {
  if fitter.long_tailed { (origin + unit * place).expm1() } else { place }
}

pub Kind is Source {
  fn chance(self) -> F64 { @share }

  fn reading_for(self, fitter: Fitter, offset: F64) -> F64 {
    reading_at(fitter, @center + @spread * offset)
  }

  fn shape_for(self, fitter: Fitter) -> Kind {
    if fitter.long_tailed { return kind(origin + unit * @center, unit * @spread, @share) }
    kind(@center, max(@spread, fitter.floor), @share)
  }
}

// A fast path, and one more kind.
pub fn fast_and(center: F64, spread: F64, share: F64) -> List<Kind> {
  [kind(12.0, 2.0, 1.0 - share), kind(center, spread, share)]
}

pub fn fast_and_slow() -> List<Kind> { fast_and(90.0, 15.0, 0.2) }

// From `least` to `most`, evenly on a logarithmic scale.
pub fn between(edit rng: Rng, least: F64, most: F64) -> F64 {
  least * (most / least).pow(rng.float())
}

// Kinds in any order, each 5 to 9 of the widest spread so far beyond the one below it. All but the
// first have 2 to 6% of the readings.
pub fn draw_apart(edit rng: Rng, count: Int) -> List<Kind> {
  var kinds = List<Kind>(), center = 0.0, widest = 0.0
  for _ in 0..count {
    spread = between(edit rng, 2.0, 20.0)
    widest = max(widest, spread)
    center += between(edit rng, 5.0, 9.0) * widest
    kinds.push(kind(center, spread, between(edit rng, 0.02, 0.06)))
  }

  rng.shuffle(edit kinds)
  kinds[0].share = 1.0 - kinds[1..].sum(one => one.share)
  kinds
}

// Kinds in any order, each six spreads or a little more from the next. The first has a spread of 10
// and the given share, the second takes what is left, and any others have 2 to 4%.
pub fn draw_around(edit rng: Rng, share: F64, count: Int) -> List<Kind> {
  var kinds = List.filled_by(count, _ => {
    kind(0.0, [1.0, 10.0, 10.0, 30.0][rng.below(4)], between(edit rng, 0.02, 0.04))
  })

  kinds[0] = kind(0.0, 10.0, share)
  if count > 1 { kinds[1].share += 1.0 - kinds.sum(one => one.share) }

  var order = List.filled_by(count, at => at)
  rng.shuffle(edit order)
  gap = if rng.chance(0.5) { 6.0 } else { between(edit rng, 6.0, 20.0) }
  for rank, at in order {
    for below in order[..rank] {
      clear = kinds[below].center + gap * max(kinds[at].spread, kinds[below].spread)
      kinds[at].center = max(kinds[at].center, clear)
    }
  }

  kinds
}

// A place that is from 10 to `most` spreads from one of the kinds, at least 10 from all, and not
// below `lowest`.
pub fn draw_wild(edit rng: Rng, kinds: [Kind], most: F64, lowest: F64 = -1e100) -> F64 {
  loop {
    from = kinds[rng.below(kinds.size)]
    gap = between(edit rng, 10.0, most) * from.spread
    wild = if rng.chance(0.5) { from.center + gap } else { from.center - gap }
    if wild >= lowest and kinds.all(one => (wild - one.center).abs() >= 10.0 * one.spread) {
      return wild
    }
  }
}
