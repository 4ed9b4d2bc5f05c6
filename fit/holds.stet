// Decides which of the fit's curves a round's refits have to leave as they are.
//
// A refit sees only the recent readings, and two or three of those may be all that a rare hump
// has. Rebuilt from so few, its curve comes out far too narrow, or goes off after a wild reading.
// That would lose a trial by itself, but not when the refit also catches up with a drifting hump.

import ./batch { charge, refine, thin_weight }
import ./curve { Curve, Hold }
import ./mixture { Mixture }
import ./trial { lead_over }

// A curve that has never rested on this many readings has no shape worth keeping.
const fewest_to_hold = 4.0

// Curves that are closer than this, in the wider one's spreads, share so many readings that neither
// can be judged alone. It leaves room for kinds that are six apart to be fitted roughly.
const apart_spreads = 3.5

// The fit, with a hold on each curve that has few of the recent readings, unless they show that it
// has changed.
pub fn with_holds(fit: Mixture, recent: [F64]) -> Mixture {
  claim result.curves.size == fit.curves.size and result.scale == fit.scale

  var curves = fit.curves.map(curve => Curve { ..curve, hold: :free })
  wanted = List.filled_by(fit.size(), at => wanted_hold(fit, at, recent))
  if wanted.all(hold => hold == :free) { return Mixture(curves, fit.scale) }

  refit = refine(Mixture(curves, fit.scale), recent)
  for at, hold in wanted {
    if hold == :free { continue }
    unchanged = refit.replacing([at], [Curve { ..curves[at], weight: refit.curves[at].weight }])
    if lead_over(unchanged, refit, recent) < charge(recent) { curves[at].hold = hold }
  }

  Mixture(curves, fit.scale)
}

fn wanted_hold(fit: Mixture, at: Int, recent: [F64]) -> Hold {
  curve = fit.curves[at]
  if not is_apart(fit, at) or (curve.hold == :free and curve.weight < fewest_to_hold) {
    return :free
  }

  if F64(recent.count(reading => curve.misfit(reading) <= 9.0)) < thin_weight {
    :shape
  } else {
    :free
  }
}

fn is_apart(fit: Mixture, at: Int) -> Bool {
  fit.size() > 1 and every other, near in fit.curves {
    other == at or near.spreads_from(fit.curves[at]) > apart_spreads
  }
}
