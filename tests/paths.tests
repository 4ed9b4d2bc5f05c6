// Helpers that make up long-tailed streams for a floor of 1, and measure them on its scale.

import humps { Fitter, Hump }
import random { Rng }
import ./streams { Kind, kind }

// A path's readings have this median, and their logarithms have `width` as a standard deviation.
pub data Path { median: F64, width: F64, share: F64 }

pub fn path(median: F64, width: F64, share: F64 = 1.0) -> Path { Path { median, width, share } }

pub fn Path.reading(self, offset: F64) -> F64 { @median * (@width * offset).exp() }

// The mean and standard deviation of ln(reading + 1). It's never narrower than the floor.
pub fn Path.on_scale(self) -> Kind {
  offsets = List.filled_by(41, at => F64(at - 20) / 4.0)
  total = offsets.sum(offset => bell(offset))
  mean = offsets.sum(offset => bell(offset) * (@reading(offset) + 1.0).ln()) / total
  squares = offsets.sum(offset => bell(offset) * ((@reading(offset) + 1.0).ln() - mean).powi(2))
  kind(mean, max((squares / total).sqrt(), (mean.exp() + 1.0).ln() - mean), @share)
}

fn bell(offset: F64) -> F64 { (-offset * offset / 2.0).exp() }

pub fn hump_on_scale(hump: Hump) -> Kind {
  center = (hump.center + 1.0).ln()
  kind(center, (hump.center + hump.spread + 1.0).ln() - center, hump.share)
}

// This counts in the wider spread of the two.
pub fn spreads_apart(a: Path, b: Path) -> F64 {
  (a.on_scale().center - b.on_scale().center).abs() / max(a.on_scale().spread, b.on_scale().spread)
}

// The path of this width that is `spreads` above another.
pub fn path_above(below: Path, spreads: F64, width: F64, share: F64) -> Path {
  var low = below.median, high = 1e20
  for _ in 0..30 {
    middle = (low * high).sqrt()
    if spreads_apart(below, path(middle, width)) < spreads { low = middle } else { high = middle }
  }

  path(high, width, share)
}

// The paths may be in any order, and their shares add up to 1.
pub data Stream {
  paths: List<Path>,
  is_rounded: Bool,
  fitter: Fitter = Fitter.new(1.0, long_tailed: true),
}

pub fn Stream.run(edit self, edit rng: Rng, count: Int) {
  shares = @paths.map(one => one.share)
  for _ in 0..count {
    reading = @paths[rng.weighted(shares) else panic("a path has a share")].reading(rng.normal())
    @fitter.add(if @is_rounded { reading.round() } else { reading })
  }
}

// The hump that is within a spread of this kind, and at most `widest` times as wide.
pub fn Stream.id_of(self, one: Kind, widest: F64 = 2.5) -> Int? {
  @fitter.humps()
    .first_where(hump => {
      listed = hump_on_scale(hump)
      listed.center.is_near(one.center, one.spread) and listed.spread <= widest * one.spread
    })?.id
}

pub fn Stream.lists_only_its_paths(self) -> Bool {
  @fitter.humps().size == @paths.size and @paths.all(one => @id_of(one.on_scale()) is not none)
}
