// Decides whether a round's trials may reshape, drop or move each of the fit's curves.
//
// A refit sees only the recent readings, and two or three of those may be all that a rare hump
// has. Rebuilt from so few, its curve comes out far too narrow, or goes off after a wild reading.
// That would lose a trial by itself, but not when the refit also catches up with a drifting hump.
//
// Nor can the recent readings tell a kind that has stopped from one that has become rare. So a hump
// whose readings are overdue is waited for.

import ./batch { charge, refine, thin_weight }
import ./curve { Curve, Hold, is_apart, is_seen }
import ./mixture { Mixture }
import ./roster { small_share }
import ./trial { lead_over, winning_lead }

// A curve could miss fewer of its own readings than this by chance.
const fewest_to_judge = 8.0

// A curve may be moved once it has missed this many. That asks less than dropping it does, since
// it's only tried if a new place is also waiting.
const fewest_to_move = 3.0

// A kind with 2% of the readings leaves a gap this long after only one in 24,000 of its own.
const longest_pause = 500.0

// However few readings a curve expects, one that has had none of this many is gone, or too rare to
// have been found.
const longest_absence = 2000

// A curve that has never rested on this many readings has no shape worth keeping.
const fewest_to_hold = 4.0

// Curves that are closer than this, in the wider one's spreads, share so many readings that neither
// can be judged alone. It leaves room for kinds that are six apart to be fitted roughly.
const apart_spreads = 3.5

// Curves that are closer than this make a single peak, so they may be one kind of reading.
pub const distinct_spreads = 2.0

// How many readings the curve would have had since its last one, going by its share.
fn missed(fit: Mixture, curve: Curve) -> F64 { F64(curve.idle) * fit.share_of(curve) }

fn is_overdue(fit: Mixture, curve: Curve) -> Bool { missed(fit, curve) >= fewest_to_judge }

fn is_gone(curve: Curve) -> Bool { curve.idle > longest_absence }

// Whether the curve expects so few of the recent readings that it could have none by chance.
fn is_scarce(fit: Mixture, curve: Curve, recent: [F64]) -> Bool {
  curve.weight < fewest_to_judge / F64(recent.size) * fit.weight()
}

// Whether the curve at `at` has neighbors, and none is too close for it to be judged alone.
fn stands_alone(fit: Mixture, at: Int) -> Bool {
  fit.size() > 1 and is_apart(fit.curves, at, apart_spreads)
}

// Whether the curve at `at` may still only have paused, after `delay` more readings.
fn is_awaited(fit: Mixture, at: Int, delay: F64 = 0.0) -> Bool {
  F64(fit.curves[at].idle) + delay < longest_pause and stands_alone(fit, at)
}

// The fit, with a hold on each curve that has few of the recent readings, unless they show that it
// has changed.
pub fn with_holds(fit: Mixture, recent: [F64]) -> Mixture {
  claim result.curves.size == fit.curves.size and result.scale == fit.scale

  // A weight that is held has to be on the same footing as those that count recent readings.
  var curves = fit.curves.map(curve => {
    Curve { ..curve, weight: fit.share_of(curve) * F64(recent.size), hold: :free }
  })

  wanted = List.filled_by(fit.size(), at => wanted_hold(fit, at, recent))
  if wanted.all(hold => hold == :free) { return Mixture(curves, fit.scale) }

  refit = refine(Mixture(curves, fit.scale), recent)
  for at, hold in wanted {
    if hold == :free { continue }
    unchanged = refit.replacing([at], [Curve { ..curves[at], weight: refit.curves[at].weight }])
    if lead_over(unchanged, refit, recent) < charge(recent) { curves[at].hold = hold }
  }

  Mixture(curves, fit.scale)
}

fn wanted_hold(fit: Mixture, at: Int, recent: [F64]) -> Hold {
  curve = fit.curves[at]
  if not stands_alone(fit, at) or (curve.hold == :free and curve.weight < fewest_to_hold) {
    return :free
  }

  // If an overdue hump were made faint, and had stopped, dropping it would then gain too little for
  // a trial to win soon.
  if is_overdue(fit, curve) and is_awaited(fit, at) { return :shape_and_weight }

  own = recent.count(reading => curve.spans(reading, spreads: 3.0))
  if F64(own) < thin_weight { :shape } else { :free }
}

// The number of curves whose readings are overdue, and are being waited for.
pub fn overdue(mixture: Mixture) -> Int {
  mixture.curves.count(curve => curve.hold == :shape_and_weight)
}

// Whether a refit may move the curve to a new place.
pub fn may_move(fit: Mixture, curve: Curve, recent: [F64]) -> Bool {
  curve.hold != :shape_and_weight
    and curve.idle >= recent.size
    and (missed(fit, curve) >= fewest_to_move or is_gone(curve))
}

// The curves that a refit may drop or merge. It could win at once, for some other reason, so it
// mustn't take a scarce or an awaited curve away with it.
pub fn droppable_curves(fit: Mixture, recent: [F64]) -> List<Curve> {
  awaited = awaited_by_refits(fit)
  fit.curves.filter(curve => {
    (not is_scarce(fit, curve, recent) or is_gone(curve)) and not awaited.has(curve)
  })
}

// Whether `reduced` has lost a curve that it mustn't. It was refined from `start`, which is the fit
// with one curve fewer.
pub fn drops_too_much(
  fit: Mixture,
  start: Mixture,
  reduced: Mixture,
  spared: [Curve],
  recent: [F64],
) -> Bool {
  // A scarce curve is also lost if the passes drew it off to stand in for the one that was removed.
  keeps_scarce = every at, curve in start.curves {
    now = reduced.curves[at]
    not is_scarce(fit, curve, recent) or (now.weight < thin_weight and now.touches(curve))
  }

  not (keeps_scarce and keeps_all(reduced, spared + awaited_by_refits(fit)))
}

// The curves that a merger has to keep. It only gains about the dropped curve's share on each
// reading, so it may start before the wait for that curve is over.
pub fn kept_by_mergers(fit: Mixture, known: [Curve], latest: [F64]) -> List<Curve> {
  spared_curves(fit, known, latest)
    + curves_where(fit, at => is_awaited(fit, at, winning_lead / fit.share_of(fit.curves[at])))
}

fn awaited_by_refits(fit: Mixture) -> List<Curve> { curves_where(fit, at => is_awaited(fit, at)) }

// The curves of the humps that are distinct from all others, and still have readings of their own.
// Merging one can cost little, and that trial would win as soon as a newcomer put the fit out of
// date.
pub fn spared_curves(fit: Mixture, known: [Curve], readings: [F64]) -> List<Curve> {
  curves_where(fit, at => {
    // A common hump is seen to have stopped long before its last reading is out of date.
    curve = fit.curves[at]
    has_stopped = fit.share_of(curve) > small_share and is_overdue(fit, curve)
    is_apart(known, at, distinct_spreads) and not has_stopped and is_seen(known, at, readings)
  })
}

// Whether the mixture has a curve within two spreads of each of these, and at most half as wide
// again. A curve that covers two equal humps, three spreads apart, is wider than that.
pub fn keeps_all(mixture: Mixture, curves: [Curve]) -> Bool {
  curves.all(was => mixture.curves.any(now => {
    was.spans(now.center, spreads: 2.0) and now.spread <= 1.5 * was.spread
  }))
}

// Whether the mixture has a curve within two spreads of each spared one that is small. While
// there's room, a small hump needn't give up its curve to another kind's readings.
pub fn keeps_small(fit: Mixture, mixture: Mixture, spared: [Curve]) -> Bool {
  spared.all(was => {
    was.weight > small_share * fit.weight()
      or mixture.curves.any(now => was.spans(now.center, spreads: 2.0))
  })
}

fn curves_where(fit: Mixture, is_wanted: fn(Int) -> Bool) -> List<Curve> {
  var curves = List<Curve>()
  for at, curve in fit.curves {
    if is_wanted(at) { curves.push(curve) }
  }

  curves
}
