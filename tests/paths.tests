// Helpers that make up long-tailed streams for a floor of 1, and measure them on its scale.

import humps { Fitter, Hump }
import random { Rng }
import ./streams { Kind, between, ids, kind }

// A path's readings have this median, and their logarithms have `width` as a standard deviation.
pub data Path { median: F64, width: F64, share: F64 }

pub fn path(median: F64, width: F64, share: F64 = 1.0) -> Path { Path { median, width, share } }

pub fn Path.reading(self, offset: F64) -> F64 { @median * (@width * offset).exp() }

// The mean and standard deviation of ln(reading + 1). It's never narrower than the floor.
pub fn Path.on_scale(self) -> Kind {
  offsets = List.filled_by(41, at => F64(at - 20) / 4.0)
  total = offsets.sum(offset => bell(offset))
  mean = offsets.sum(offset => bell(offset) * (@reading(offset) + 1.0).ln()) / total
  squares = offsets.sum(offset => bell(offset) * ((@reading(offset) + 1.0).ln() - mean).powi(2))
  kind(mean, max((squares / total).sqrt(), (mean.exp() + 1.0).ln() - mean), @share)
}

fn bell(offset: F64) -> F64 { (-offset * offset / 2.0).exp() }

pub fn hump_on_scale(hump: Hump) -> Kind {
  center = (hump.center + 1.0).ln()
  kind(center, (hump.center + hump.spread + 1.0).ln() - center, hump.share)
}

// This counts in the wider spread of the two.
pub fn spreads_apart(a: Path, b: Path) -> F64 {
  (a.on_scale().center - b.on_scale().center).abs() / max(a.on_scale().spread, b.on_scale().spread)
}

// The path of this width that is `spreads` above another.
pub fn path_above(below: Path, spreads: F64, width: F64, share: F64) -> Path {
  var low = below.median, high = 1e20
  for _ in 0..30 {
    middle = (low * high).sqrt()
    if spreads_apart(below, path(middle, width)) < spreads { low = middle } else { high = middle }
  }

  path(high, width, share)
}

// The paths may be in any order, and their shares add up to 1.
pub data Stream {
  paths: List<Path>,
  is_rounded: Bool,
  fitter: Fitter = Fitter.new(1.0, long_tailed: true),
}

pub fn Stream.run(edit self, edit rng: Rng, count: Int) {
  shares = @paths.map(one => one.share)
  for _ in 0..count {
    reading = @paths[rng.weighted(shares) else panic("a path has a share")].reading(rng.normal())
    @fitter.add(if @is_rounded { reading.round() } else { reading })
  }
}

// The hump that is within a spread of this kind, and at most `widest` times as wide.
pub fn Stream.id_of(self, one: Kind, widest: F64 = 2.5) -> Int? {
  @fitter.humps()
    .first_where(hump => {
      listed = hump_on_scale(hump)
      listed.center.is_near(one.center, one.spread) and listed.spread <= widest * one.spread
    })?.id
}

pub fn Stream.lists_only_its_paths(self) -> Bool {
  @fitter.humps().size == @paths.size and @paths.all(one => @id_of(one.on_scale()) is not none)
}

// One to `most` paths in any order, each from `spreads` to a fifth more above the one below it. The
// lowest is often within a few floors of zero. All but the first have 2 to 6% of the readings.
pub fn draw_stream(edit rng: Rng, most: Int, spreads: F64) -> Stream {
  var paths = List<Path>()
  for _ in 0..1 + rng.below(most) {
    share = between(edit rng, 0.02, 0.06)
    width = [0.0, 0.2, 0.4, 0.4, 1.0][rng.below(5)]
    next = if paths.last() is some(below) {
      path_above(below, between(edit rng, spreads, 1.2 * spreads), width, share)
    } else {
      median = between(edit rng, 0.1, 100.0)
      path(median, if median < 50.0 { min(width, 0.4) } else { width }, share)
    }

    paths.push(next)
  }

  rng.shuffle(edit paths)
  paths[0].share = 1.0 - paths[1..].sum(one => one.share)
  Stream { paths, is_rounded: rng.chance(0.5) }
}

// Runs until each path has been listed for 2,000 readings, and returns their identifiers. It's none
// if they haven't all been found in time.
pub fn Stream.settle(edit self, edit rng: Rng) -> List<Int?>? {
  var steady = 0
  needed = 2000 + rng.below(256)
  while steady < needed {
    if @fitter.count >= 10_000 { return none }
    before = ids(@fitter)
    @run(edit rng, 10)
    steady = if ids(@fitter) == before and before.size == @paths.size { steady + 10 } else { 0 }
  }

  if @lists_only_its_paths() { @paths.map(one => @id_of(one.on_scale())) } else { none }
}
