// A weighted sum of bell curves, which learns by expectation maximization.

import math { tau }
import ./curve { Curve }
import ./scale { Scale }

// Even at five spreads, one wild reading makes a small curve half as wide again. So a mixture
// overlooks a few. Each takes this much of its patience, and each reading that it learns gives one
// back. Those that keep coming are learned, since there may be no room to give them a curve.
const patience_for_one = 100
const full_patience = 5 * patience_for_one

// Learning never reorders the curves, so a position goes on meaning the same curve.
pub type Mixture {
  pub readonly scale: Scale,
  pub readonly curves: List<Curve>,
  pub readonly patience: Int = full_patience,
}
  claim @curves.size >= 1
  claim every curve in @curves { curve.keeps_floor(@scale) }

pub fn Mixture.new(take curves: List<Curve>, scale: Scale) -> Mixture {
  require curves.size >= 1, every curve in curves { curve.keeps_floor(scale) }

  Mixture { scale, curves }
}

pub fn Mixture.size(self) -> Size { @curves.size }

pub fn Mixture.weight(self) -> F64 { @curves.sum(curve => curve.weight) }

pub fn Mixture.share_of(self, curve: Curve) -> F64 { curve.weight / @weight() }

// A copy without the curves at the positions in `removed`, and with those in `added`, which are
// widened to the floor if they're narrower.
pub fn Mixture.replacing(self, removed: [Int], added: [Curve]) -> Mixture {
  require every i in 0..removed.size {
    0 <= removed[i] < @curves.size and every j in 0..i { removed[i] != removed[j] }
  }

  claim result.curves.size == @curves.size - removed.size + added.size and result.scale == @scale

  var curves = added.map(curve => Curve(curve.center, curve.variance(), curve.weight, @scale))
  for at, curve in @curves {
    invariant curves.size == added.size + at - removed.count(gone => gone < at)

    if not removed.has(at) { curves.push(curve) }
  }

  Mixture(curves, @scale)
}

// The probability that a reading belongs to each curve.
pub fn Mixture.portions(self, reading: F64) -> List<F64> {
  claim result.size == @curves.size

  var portions = List.filled(@curves.size, 0.0)
  @share_out(reading, edit portions)
  portions
}

// Works out the portions in a list that the caller can use again.
pub fn Mixture.share_out(self, reading: F64, edit portions: [F64]) {
  require portions.size == @curves.size

  least = @least_misfit(reading)
  for at, curve in @curves { portions[at] = height(curve, reading, least) }
  total = portions.sum()
  for edit portion in portions { portion /= total }
}

// The position of the curve that a reading most probably belongs to.
pub fn Mixture.likeliest(self, reading: F64) -> Int {
  @portions(reading).find_max_by(portion => portion) else panic("there are curves")
}

// False for a wild reading, which is far from every curve.
pub fn Mixture.reaches(self, reading: F64) -> Bool { @curves.any(curve => curve.reaches(reading)) }

// How well the mixture predicts a reading, as the natural logarithm of its probability density.
//
// On a logarithmic scale, a curve may be narrower the higher it lies. One that a rare kind had
// pulled up would then predict its own readings better than a curve that is right on them. So no
// curve counts as higher than the floor allows at the reading itself.
pub fn Mixture.score(self, reading: F64) -> F64 {
  least = @least_misfit(reading)
  total = if @scale.is_logarithmic {
    highest = (least / 2.0).exp() / @scale.least_spread(reading)
    @curves.sum(curve => min(height(curve, reading, least), curve.weight * highest))
  } else {
    @curves.sum(curve => height(curve, reading, least))
  }

  (total / (@weight() * tau.sqrt())).ln() - least / 2.0
}

// Takes one step of online expectation maximization, unless the reading is overlooked. Older
// readings fade, so that the total weight settles at about `memory`.
pub fn Mixture.learn(edit self, reading: F64, memory: Int) {
  claim @curves.size == old @curves.size and identical(@scale, old @scale)
  claim if is_overlooked(old self, reading) {
    identical(@curves, old @curves) and @patience == old @patience - 100
  } else {
    @patience == if old @patience < 500 { old @patience + 1 } else { old @patience }
  }

  if @patience >= patience_for_one and not @reaches(reading) {
    @patience -= patience_for_one
    return
  }

  if @patience < full_patience { @patience += 1 }
  kept = min(1.0, F64(memory - 1) / @weight())
  portions = @portions(reading)
  for at, portion in portions {
    @curves[at] = @curves[at].after(reading, portion, kept, @scale)
  }
}

// What `learn` would make of the mixture. Claims use this, since they can't edit anything.
pub fn Mixture.after(self, reading: F64, memory: Int) -> Mixture {
  var next = copy self
  next.learn(reading, memory)
  next
}

fn Mixture.least_misfit(self, reading: F64) -> F64 {
  var least = F64.infinity()
  for curve in @curves { least = min(least, curve.misfit(reading)) }
  least
}

// A curve's height at a reading, up to a factor that all the curves share. Taking out the least
// misfit keeps the heights from all rounding to zero, however far away the reading is.
fn height(curve: Curve, reading: F64, least_misfit: F64) -> F64 {
  peak = curve.weight / curve.spread
  excess = curve.misfit(reading) - least_misfit

  // These cases are common, and `exp` would give the same answers slowly.
  if excess == 0.0 { return peak }
  if excess > 1500.0 { return 0.0 }
  peak * (-excess / 2.0).exp()
}

// The claims are written in terms of this definition. Its numbers are the ones in README.md, and
// not the code's constants, so that a slip in those is caught.
pub spec fn is_overlooked(mixture: Mixture, reading: F64) -> Bool {
  mixture.patience >= 100
    and every curve in mixture.curves { not (reading - curve.center).abs() <= 5.0 * curve.spread }
}
