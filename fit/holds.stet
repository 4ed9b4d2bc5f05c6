// Decides which of the fit's curves a round's trials have to leave as they are.
//
// A refit sees only the recent readings, and two or three of those may be all that a rare hump
// has. Rebuilt from so few, its curve comes out far too narrow, or goes off after a wild reading.
// That would lose a trial by itself, but not when the refit also catches up with a drifting hump.
//
// Nor can the recent readings tell a kind that has stopped from one that has become rare. So a hump
// whose readings are overdue is waited for.

import ./batch { charge, refine, thin_weight }
import ./curve { Curve, Hold }
import ./mixture { Mixture }
import ./trial { lead_over, winning_lead }

// A curve that expects fewer recent readings than this could be missing from them by chance.
pub const fewest_to_judge = 8.0

// A kind with 2% of the readings leaves a gap this long after only one in 24,000 of its own.
const longest_pause = 500.0

// A curve that has never rested on this many readings has no shape worth keeping.
const fewest_to_hold = 4.0

// Curves that are closer than this, in the wider one's spreads, share so many readings that neither
// can be judged alone. It leaves room for kinds that are six apart to be fitted roughly.
const apart_spreads = 3.5

// The fit, with a hold on each curve that has few of the recent readings, unless they show that it
// has changed.
pub fn with_holds(fit: Mixture, recent: [F64]) -> Mixture {
  claim result.curves.size == fit.curves.size and result.scale == fit.scale

  // A weight that is held has to be on the same footing as those that count recent readings.
  var curves = fit.curves.map(curve => {
    Curve { ..curve, weight: fit.share_of(curve) * F64(recent.size), hold: :free }
  })

  wanted = List.filled_by(fit.size(), at => wanted_hold(fit, at, recent))
  if wanted.all(hold => hold == :free) { return Mixture(curves, fit.scale) }

  refit = refine(Mixture(curves, fit.scale), recent)
  for at, hold in wanted {
    if hold == :free { continue }
    unchanged = refit.replacing([at], [Curve { ..curves[at], weight: refit.curves[at].weight }])
    if lead_over(unchanged, refit, recent) < charge(recent) { curves[at].hold = hold }
  }

  Mixture(curves, fit.scale)
}

fn wanted_hold(fit: Mixture, at: Int, recent: [F64]) -> Hold {
  curve = fit.curves[at]
  if not is_apart(fit, at) or (curve.hold == :free and curve.weight < fewest_to_hold) {
    return :free
  }

  // If an overdue hump were made faint, and had stopped, dropping it would then gain too little for
  // a trial to win soon.
  is_overdue = F64(curve.idle) * fit.share_of(curve) >= fewest_to_judge
  if is_overdue and F64(curve.idle) < longest_pause { return :shape_and_weight }

  own = recent.count(reading => curve.spans(reading, spreads: 3.0))
  if F64(own) < thin_weight { :shape } else { :free }
}

// The number of curves whose readings are overdue, and are being waited for.
pub fn overdue(mixture: Mixture) -> Int {
  mixture.curves.count(curve => curve.hold == :shape_and_weight)
}

// The curves that a challenger mustn't drop yet. It could win at once, for some other reason.
pub fn awaited_by_challengers(fit: Mixture) -> List<Curve> { awaited(fit, _ => 0.0) }

// A merger only gains about the dropped curve's share on each reading, so it may start sooner.
pub fn awaited_by_mergers(fit: Mixture) -> List<Curve> {
  awaited(fit, share => winning_lead / share)
}

// The curves that may only have paused by the time that a trial without them could win.
fn awaited(fit: Mixture, readings_to_win: fn(F64) -> F64) -> List<Curve> {
  var curves = List<Curve>()
  for at, curve in fit.curves {
    pause = F64(curve.idle) + readings_to_win(fit.share_of(curve))
    if pause < longest_pause and is_apart(fit, at) { curves.push(curve) }
  }

  curves
}

fn is_apart(fit: Mixture, at: Int) -> Bool {
  fit.size() > 1 and every other, near in fit.curves {
    other == at or near.spreads_from(fit.curves[at]) > apart_spreads
  }
}
