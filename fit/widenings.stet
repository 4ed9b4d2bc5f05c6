// Proposes that a hump has become wider.

import ./batch { weight_for_a_spread }
import ./curve { Curve }
import ./mixture { Mixture }
import ./trial { Trial }

// A kind that gets ten times wider keeps its readings within this many of its old spreads.
const widest_reach = 40.0

// Trials of the known humps, with one of them wider. A refit would give its farther readings to
// whichever neighbor is wider already, so here each goes to the nearest center.
pub fn widenings(fit: Mixture, known: [Curve], recent: [F64]) -> List<Trial> {
  require known.size == fit.size()

  claim every trial in result {
    trial.lead == 0.0
      and trial.mixture.curves.size == fit.curves.size
      and trial.mixture.scale == fit.scale
  }

  var offsets = List.filled(known.size, List<F64>())
  for reading in recent {
    at = known.find_min_by(hump => (reading - hump.center).abs()) else panic("there are humps")
    offset = (reading - known[at].center) / known[at].spread
    is_anothers = any other, near in known { other != at and near.spans(reading, spreads: 3.0) }
    if offset.abs() < widest_reach and not is_anothers { offsets[at].push(offset) }
  }

  positions = List.filled_by(fit.size(), at => at)
  var trials = List<Trial>()
  for at, own in offsets {
    var curves = copy known
    curves[at].spread *= growth(own) else continue
    trials.push(Trial(fit.replacing(positions, curves), :widening))
  }

  trials
}

// How many times wider a hump has become, given its readings' offsets in spreads. It's none if
// that is less than twice, or if the far ones are mostly on one side, as a newcomer's would be.
fn growth(offsets: [F64]) -> F64? {
  far = offsets.filter(offset => offset.abs() > 2.0)
  if F64(far.size) < weight_for_a_spread or root_mean_square(offsets) < 2.0 { return none }

  // The near ones may have come before the change.
  factor = root_mean_square(far)
  if far.sum().abs() / F64(far.size) > 0.6 * factor { none } else { factor }
}

fn root_mean_square(offsets: [F64]) -> F64 {
  (offsets.sum(offset => offset * offset) / F64(offsets.size)).sqrt()
}
