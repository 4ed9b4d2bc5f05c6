// Describes the long-tailed kinds of a made-up stream, for a long-tailed fitter with a floor of 1.

import humps { Fitter }
import random { Rng }
import ./kinds { Kind, Source, between, kind }

// A path's readings have this median, and their logarithms have `width` as a standard deviation.
pub data Path { median: F64, width: F64, share: F64, is_rounded: Bool = false }

pub fn path(median: F64, width: F64, share: F64 = 1.0) -> Path { Path { median, width, share } }

pub fn Path.reading(self, offset: F64) -> F64 { @median * (@width * offset).exp() }

// The mean and standard deviation of ln(reading + 1). It's never narrower than the floor.
pub fn Path.on_scale(self) -> Kind {
  offsets = List.filled_by(41, at => F64(at - 20) / 4.0)
  total = offsets.sum(offset => density(offset))
  mean = offsets.sum(offset => density(offset) * (@reading(offset) + 1.0).ln()) / total
  squares = offsets.sum(offset => density(offset) * ((@reading(offset) + 1.0).ln() - mean).powi(2))
  kind(mean, max((squares / total).sqrt(), (mean.exp() + 1.0).ln() - mean), @share)
}

fn density(offset: F64) -> F64 { (-offset * offset / 2.0).exp() }

pub Path is Source {
  fn chance(self) -> F64 { @share }

  fn reading_for(self, _fitter: Fitter, offset: F64) -> F64 {
    if @is_rounded { @reading(offset).round() } else { @reading(offset) }
  }

  fn shape_for(self, _fitter: Fitter) -> Kind { @on_scale() }
}

// This counts in the wider spread of the two.
pub fn spreads_apart(a: Path, b: Path) -> F64 {
  (a.on_scale().center - b.on_scale().center).abs() / max(a.on_scale().spread, b.on_scale().spread)
}

// The path of this width that is `spreads` above another.
pub fn path_above(below: Path, spreads: F64, width: F64, share: F64) -> Path {
  var low = below.median, high = 1e20
  for _ in 0..30 {
    middle = (low * high).sqrt()
    if spreads_apart(below, path(middle, width)) < spreads { low = middle } else { high = middle }
  }

  path(high, width, share)
}

// One to `most` paths in any order, each from `spreads` to a fifth more above the one below it. The
// lowest is often within a few floors of zero. All but the first have 2 to 6% of the readings.
pub fn draw_paths(edit rng: Rng, most: Int, spreads: F64) -> List<Path> {
  var paths = List<Path>()
  for _ in 0..1 + rng.below(most) {
    share = between(edit rng, 0.02, 0.06)
    width = [0.0, 0.2, 0.4, 0.4, 1.0][rng.below(5)]
    next = if paths.last() is some(below) {
      path_above(below, between(edit rng, spreads, 1.2 * spreads), width, share)
    } else {
      median = between(edit rng, 0.1, 100.0)
      path(median, if median < 50.0 { min(width, 0.4) } else { width }, share)
    }

    paths.push(next)
  }

  rng.shuffle(edit paths)
  paths[0].share = 1.0 - paths[1..].sum(one => one.share)
  is_rounded = rng.chance(0.5)
  paths.map(one => Path { ..one, is_rounded })
}
