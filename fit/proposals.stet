// Chooses which mixtures are worth a trial. Everything here is judged on readings that it has
// learned, so it only suggests. A poor suggestion loses its trial.

import ./batch { charge, refine, thin_weight, weight_for_a_spread }
import ./curve { Curve, is_apart, is_seen, neighbor_distance }
import ./holds {
  distinct_spreads, droppable_curves, drops_too_much, keeps_all, kept_by_mergers, may_move, overdue,
  spared_curves, with_holds,
}
import ./mixture { Mixture }
import ./roster { small_share }
import ./scale { Scale }
import ./terms { adds_a_curve, extra_curve_trial, plain_trial, rare_curves, without_strays }
import ./trial { Par, Trial, covers_another, is_controlled, lead_over, most_strays }

// With fewer readings than this left to them, the known humps have stopped or moved.
const fewest_to_refit = 32

// A kind that gets ten times wider keeps its readings within this many of its old spreads.
const widest_reach = 40.0

// A new grouping has to do better by this many standard errors. It has a chance every round, so
// this has to be rare even over hundreds of them.
const regrouping_margin = 3.75

// The challengers for a round. `known` is how the roster knows the fit's curves. If the first adds
// a curve and is on probation, it may never win, and would keep a real curve from being tried. So
// another is built without the readings that may be strays.
//
// `homes` has the small hump that each curve has left behind, if any, and each of those gets a
// trial too.
pub fn challengers(
  current: Mixture,
  known: [Curve],
  recent: [F64],
  limit: Int,
  homes: [Curve?] = [],
) -> List<Trial> {
  require recent.size > 2 * most_strays, current.size() <= limit, known.size == current.size()

  claim every trial in result {
    trial.lead == 0.0
      and trial.mixture.curves.size <= limit
      and trial.mixture.scale == current.scale
  }

  claim every trial in result { is_controlled(trial, current.curves.size) }

  fit = with_holds(current, recent)
  rare = rare_curves(known)
  spared = spared_curves(fit, known, recent)
  var first = challenger(fit, rare, spared, recent, limit)

  // A refit that stretches a hump over a few wild readings could win on the next few. They may have
  // a curve of their own, but otherwise they're left out.
  if first.mixture.size() <= fit.size() and not keeps_all(first.mixture, spared) {
    tame = recent.filter(reading => fit.reaches(reading))
    if 0 < recent.size - tame.size <= most_strays {
      first = challenger(with_holds(current, tame), rare, spared, tame, limit)
    }
  }

  var trials: List<Trial> = [first]
  if first.mixture.size() > fit.size() and first.is_on_probation() {
    trials.push(challenger(fit, rare, spared, without_strays(recent, rare), limit))
  }

  if fit.size() == limit { return trials }

  // While there's room, a small hump needn't give up its curve to another kind's readings.
  small = spared.filter(curve => curve.weight <= small_share * fit.weight())
  trials.retain(trial => {
    small.all(was => trial.mixture.curves.any(now => was.spans(now.center, spreads: 2.0)))
  })

  if peeling(fit, rare, recent) is some(trial) { trials.push(trial) }

  var rivals = widenings(fit, known, recent)
  for at, left in homes {
    if left is some(home) { rivals.push(homecoming(fit, at, home, rare, recent)) }
  }

  // An extra curve that is fitted to so few readings is often wide enough to live on another's
  // tails, and could win first. So it has to be worth its charge over the known humps.
  trials.retain(trial => {
    trial.mixture.size() <= fit.size()
      or rivals.all(rival => lead_over(rival.mixture, trial.mixture, recent) >= charge(recent))
  })

  // Only long-tailed fitters promise to tell rare kinds apart soon. These trials would change an
  // ordinary one's answers.
  if fit.scale.is_logarithmic { trials.append(partings(fit, rare, recent)) }

  // A refit that gave the newcomer a neighbor's curve could win as fast as its arrival. But if it
  // may only be strays, the fit needs the other trials to recover from them.
  if arrival(fit, known, rare, recent) is some(trial) {
    if trial.mixture.curves[0].weight > F64(most_strays) { return [trial] }
    trials.insert(0, trial)
  }

  rivals + trials
}

// A trial of the known humps, with a first curve for a newcomer that is clear of them all. It's
// only needed if one of them is small, or two are neighbors. A refit loses little by giving such a
// curve to the newcomer, and is then very hard to beat. Here the controls lack the newcomer
// instead.
fn arrival(fit: Mixture, known: [Curve], rare: [Curve], recent: [F64]) -> Trial? {
  require known.size == fit.size()

  claim if result is some(trial) { adds_a_curve(trial, fit) }

  total = known.sum(hump => hump.weight)
  is_needed = known.any(hump => {
    hump.weight <= small_share * total
      or known.count(near => hump.distance(near) < neighbor_distance) > 1
  })

  if not is_needed { return none }

  fresh = recent.filter(reading => known.all(hump => not hump.spans(reading, spreads: 4.0)))
  rest = recent.filter(reading => known.any(hump => hump.spans(reading, spreads: 4.0)))
  if F64(fresh.size) < weight_for_a_spread or rest.size < fewest_to_refit { return none }

  newcomer = Curve.around(fresh, fit.scale)
  if known.any(hump => hump.reaches(newcomer.center) or newcomer.spans(hump.center, spreads: 3.0)) {
    return none
  }

  // If a hump has moved, the fresh readings may be its own. A refit only follows one that is still
  // near, so each has to have been seen too.
  if not every at in 0..known.size { is_seen(known, at, recent) } { return none }
  positions = List.filled_by(fit.size(), at => at)
  refit = refine(fit.replacing(positions, known), rest)
  if any at, curve in refit.curves { not known[at].spans(curve.center, spreads: 2.0) } {
    return none
  }

  // A thin curve has too few readings to find its shape, and some may be the newcomer's tail.
  kept = positions.map(at => {
    curve = refit.curves[at]
    weight = max(curve.weight, weight_for_a_spread)
    if curve.weight < thin_weight { Curve { ..known[at], weight } } else { curve }
  })

  mixture = fit.replacing(positions, [newcomer] + kept)
  extra_curve_trial(mixture, refit, rare, recent, excused: known, control_readings: rest)
}

// A trial that gives a small hump a curve in its old shape, and refits the rest without its
// readings. The curve at `at` has left it. The recent readings hold too few of the hump's to find
// that shape again.
fn homecoming(fit: Mixture, at: Int, home: Curve, rare: [Curve], recent: [F64]) -> Trial {
  require recent.size > most_strays

  claim adds_a_curve(result, fit)

  rest = recent.filter(reading => {
    not home.spans(reading, spreads: 3.0) or any other, curve in fit.curves {
      other != at and curve.misfit(reading) < home.misfit(reading)
    }
  })

  weight = max(F64(recent.size - rest.size), weight_for_a_spread)
  mixture = refine(fit, rest).replacing([], [Curve { ..home, weight }])
  extra_curve_trial(mixture, refine(fit, recent), rare, recent)
}

// Trials of the known humps, with one of them wider. A refit would give its farther readings to
// whichever neighbor is wider already, so here each goes to the nearest center.
fn widenings(fit: Mixture, known: [Curve], recent: [F64]) -> List<Trial> {
  require known.size == fit.size()

  claim every trial in result {
    trial.lead == 0.0
      and trial.mixture.curves.size == fit.curves.size
      and trial.mixture.scale == fit.scale
  }

  var offsets = List.filled(known.size, List<F64>())
  for reading in recent {
    at = known.find_min_by(hump => (reading - hump.center).abs()) else panic("there are humps")
    offset = (reading - known[at].center) / known[at].spread
    is_anothers = any other, near in known { other != at and near.spans(reading, spreads: 3.0) }
    if offset.abs() < widest_reach and not is_anothers { offsets[at].push(offset) }
  }

  positions = List.filled_by(fit.size(), at => at)
  var trials = List<Trial>()
  for at, own in offsets {
    var curves = copy known
    curves[at].spread *= growth(own) else continue
    trials.push(Trial(fit.replacing(positions, curves), :widening))
  }

  trials
}

// How many times wider a hump has become, given its readings' offsets in spreads. It's none if
// that is less than twice, or if the far ones are mostly on one side, as a newcomer's would be.
fn growth(offsets: [F64]) -> F64? {
  far = offsets.filter(offset => offset.abs() > 2.0)
  if F64(far.size) < weight_for_a_spread or root_mean_square(offsets) < 2.0 { return none }

  // The near ones may have come before the change.
  factor = root_mean_square(far)
  if far.sum().abs() / F64(far.size) > 0.6 * factor { none } else { factor }
}

fn root_mean_square(offsets: [F64]) -> F64 {
  (offsets.sum(offset => offset * offset) / F64(offsets.size)).sqrt()
}

fn partings(fit: Mixture, rare: [Curve], recent: [F64]) -> List<Trial> {
  require recent.size > most_strays

  claim every trial in result { adds_a_curve(trial, fit) }

  var trials = List<Trial>()
  for at in 0..fit.size() {
    if parting(fit, at, rare, recent) is some(trial) { trials.push(trial) }
  }

  trials
}

// A trial that gives two curves to the readings of the one at `at`, if they fall into two clear
// groups. Two rare kinds can share a curve, even from either side of a common one, and have too few
// recent readings to be worth the charge that a challenger's extra curve has to pay.
fn parting(fit: Mixture, at: Int, rare: [Curve], recent: [F64]) -> Trial? {
  require 0 <= at < fit.size(), recent.size > most_strays

  claim if result is some(trial) { adds_a_curve(trial, fit) }

  own = recent.filter(reading => {
    fit.curves[at].reaches(reading)
      and every other, curve in fit.curves { other == at or not curve.spans(reading, spreads: 4.0) }
  })

  middle = ((try own.min()) + (try own.max())) / 2.0
  lower = own.filter(reading => reading < middle)
  upper = own.filter(reading => reading >= middle)
  if F64(min(lower.size, upper.size)) < weight_for_a_spread { return none }

  parts = [Curve.around(lower, fit.scale), Curve.around(upper, fit.scale)]
  if parts[0].distance(parts[1]) < neighbor_distance { return none }

  trial = split_trial(fit, at, parts, rare, recent)
  if leaning(trial.mixture) > leaning(fit) { none } else { trial }
}

// A trial that gives a curve to the lowest of several clear groups that share one. Many kinds in a
// row look like one flat kind, so cutting their curve in half gains too little to be chosen.
fn peeling(fit: Mixture, rare: [Curve], recent: [F64]) -> Trial? {
  require recent.size > most_strays

  claim if result is some(trial) { adds_a_curve(trial, fit) }

  var owned = List.filled(fit.size(), List<F64>())
  for reading in recent.sorted() { owned[fit.likeliest(reading)].push(reading) }
  for at, own in owned {
    count = lowest_group(own, fit.scale) else continue
    parts = [Curve.around(own[..count], fit.scale), Curve.around(own[count..], fit.scale)]
    return split_trial(fit, at, parts, rare, recent)
  }

  none
}

// The number of sorted readings that come before the first clear gap, which is three times as wide
// as they are. Either side has to have too many to be strays.
fn lowest_group(sorted: [F64], scale: Scale) -> Int? {
  for count in most_strays + 1..sorted.size - most_strays {
    // A kind that is as narrow as the floor covers about four of them.
    width = max(sorted[count - 1] - sorted[0], 4.0 * scale.least_spread(sorted[0]))
    if sorted[count] - sorted[count - 1] > 3.0 * width { return count }
  }

  none
}

// A trial of a refit that starts with two parts in place of the curve at `at`.
fn split_trial(fit: Mixture, at: Int, parts: [Curve; 2], rare: [Curve], recent: [F64]) -> Trial {
  require 0 <= at < fit.size(), recent.size > most_strays

  claim adds_a_curve(result, fit)

  refit = refine(fit, recent)
  extra_curve_trial(refine(refit.replacing([at], parts), recent), refit, rare, recent)
}

// A trial of the mixture that best explains the recent readings, with one curve more or fewer than
// `fit`, or the same number. The refit of the same size matters: without it, a hump that has only
// moved would be caught up with by adding another.
fn challenger(fit: Mixture, rare: [Curve], spared: [Curve], recent: [F64], limit: Int) -> Trial {
  require recent.size > most_strays, fit.size() <= limit

  claim result.lead == 0.0
  claim result.mixture.curves.size <= limit and result.mixture.scale == fit.scale
  claim is_controlled(result, fit.curves.size)

  refit = refine(fit, recent)
  var best = best_of(candidates(fit, refit, spared, recent, limit), refit, recent)
  if best.size() > fit.size() { best = best_of([best] + moves(fit, recent), refit, recent) }

  if best.size() <= fit.size() { return plain_trial(best, rare, recent) }
  extra_curve_trial(best, refit, rare, recent)
}

// What a challenger is chosen from.
fn candidates(
  fit: Mixture,
  refit: Mixture,
  spared: [Curve],
  recent: [F64],
  limit: Int,
) -> List<Mixture> {
  require fit.size() <= limit, refit.size() == fit.size(), refit.scale == fit.scale

  claim not result.is_empty()
  claim every option in result { option.curves.size <= limit and option.scale == fit.scale }

  var options = List<Mixture>()
  if fit.size() < limit { options.append(with_extra_curve(refit, recent)) }

  // A small curve that has taken in a neighbor's tail hardly narrows again, so it's also tried
  // afresh.
  for at, curve in refit.curves {
    if curve.weight <= small_share * refit.weight() and covers_another(refit, at) {
      options.push(with_reborn(refit, at, recent))
    }
  }

  // At the limit, a curve can only be added where it's needed by taking one from elsewhere.
  if reduction(fit, refit, spared, recent) is some(reduced) {
    if fit.size() == limit { options.append(with_extra_curve(reduced, recent)) }
    options.push(reduced)
  } else if fit.size() == limit and limit > 1 {
    options.append(regroupings(fit, refit, recent))
  }

  // Any option would gain by splitting or merging away a curve that has weight but no readings.
  [refit] + options.filter(option => overdue(option) == overdue(refit))
}

// The best refit with one curve fewer, unless that would lose a hump whose readings still come.
fn reduction(fit: Mixture, refit: Mixture, spared: [Curve], recent: [F64]) -> Mixture? {
  claim if result is some(reduced) {
    reduced.curves.size < fit.curves.size and reduced.scale == fit.scale
  }

  droppable = droppable_curves(fit, recent)
  smaller = with_one_fewer(fit, curve => droppable.has(curve))
  if smaller.is_empty() { return none }
  start = best_of(smaller, refit, recent)
  reduced = refine(start, recent)
  if drops_too_much(fit, start, reduced, spared, recent) { none } else { reduced }
}

// The ways to have two humps share a curve, and use the other elsewhere. That costs an identifier.
// It also gains a lot on one kind's readings and loses a lot on another's, so a grouping that is no
// better soon gets a winning lead, just by which kinds happen to come. So it has to stand out from
// that noise to get a trial.
fn regroupings(fit: Mixture, refit: Mixture, recent: [F64]) -> List<Mixture> {
  require fit.size() > 1

  claim every option in result {
    option.curves.size <= fit.curves.size and option.scale == fit.scale
  }

  reduced = refine(best_of(with_neighbors_merged(fit), refit, recent), recent)
  with_extra_curve(reduced, recent).filter(option => {
    edges = recent.map(reading => Par(refit, reading).edge(option, :challenger))
    edges.sum() - charge(recent) > regrouping_margin * edges.sum(edge => edge * edge).sqrt()
  })
}

// The ways to move a curve that has had none of the recent readings to where a thin one is needed.
// A refit only does that if it's the nearest curve to them.
fn moves(fit: Mixture, recent: [F64]) -> List<Mixture> {
  claim every option in result {
    option.curves.size <= fit.curves.size and option.scale == fit.scale
  }

  var options = List<Mixture>()
  if fit.size() == 1 { return options }
  for at, curve in fit.curves {
    if not may_move(fit, curve, recent) { continue }
    options.push(with_reborn(fit, at, recent))
    options.append(with_extra_curve(refine(fit.replacing([at], []), recent), recent))
  }

  // A place that another curve already covers isn't new.
  options.filter(option => {
    option.curves[0].weight < thin_weight and is_apart(option.curves, 0, distinct_spreads)
  })
}

// The fit with one curve dropped or two merged, whichever suits the latest readings best. It keeps
// all else that the fit knows, so it can win by a small, steady gain that a challenger would lose
// in its own noise. It's none if there is only one curve, or if every option would lose a live
// hump.
pub fn merger(fit: Mixture, known: [Curve], latest: [F64]) -> Mixture? {
  claim if result is some(smaller) {
    smaller.curves.size < fit.curves.size and smaller.scale == fit.scale
  }

  kept = kept_by_mergers(fit, known, latest)
  options = with_one_fewer(fit, _ => true).filter(option => keeps_all(option, kept))
  if options.is_empty() { none } else { best_of(options, fit, latest) }
}

// The ways to drop a curve or merge it with the one most like it.
fn with_one_fewer(mixture: Mixture, may_remove: fn(Curve) -> Bool) -> List<Mixture> {
  claim every option in result {
    option.curves.size < mixture.curves.size and option.scale == mixture.scale
  }

  var options = List<Mixture>()
  for at, curve in mixture.curves {
    others = List.filled_by(mixture.size(), other => other).filter(other => other != at)
    closest = others.min_by(other => curve.distance(mixture.curves[other])) else continue
    if not may_remove(curve) { continue }
    options.push(mixture.replacing([at], []))

    partner = mixture.curves[closest]
    if not may_remove(partner) { continue }
    options.push(mixture.replacing([at, closest], [merged(curve, partner)]))
  }

  options
}

// The ways to merge two curves that have no other between them.
fn with_neighbors_merged(mixture: Mixture) -> List<Mixture> {
  claim result.size == mixture.curves.size - 1
  claim every option in result {
    option.curves.size < mixture.curves.size and option.scale == mixture.scale
  }

  order = List.filled_by(mixture.size(), at => at).sorted_by(at => mixture.curves[at].center)
  List.filled_by(mixture.size() - 1, rank => {
    (low, high) = (order[rank], order[rank + 1])
    mixture.replacing([low, high], [merged(mixture.curves[low], mixture.curves[high])])
  })
}

// The curve with the same weight, mean and variance as the two together.
fn merged(a: Curve, b: Curve) -> Curve {
  weight = a.weight + b.weight
  part = b.weight / weight
  gap = b.center - a.center
  variance = (1.0 - part) * (a.variance() + part * gap * gap) + part * b.variance()
  Curve { center: a.center + part * gap, spread: variance.sqrt(), weight }
}

// The ways to add a curve, each of them refined.
fn with_extra_curve(mixture: Mixture, recent: [F64]) -> List<Mixture> {
  claim every option in result {
    option.curves.size <= mixture.curves.size + 1 and option.scale == mixture.scale
  }

  var splits = List<Mixture>()
  for at, curve in mixture.curves {
    // A pair side by side, and a narrow curve inside a wide one. Both keep the mean and variance.
    splits.push(mixture.replacing([at], [half(curve, -0.8, 0.6), half(curve, 0.8, 0.6)]))
    splits.push(mixture.replacing([at], [half(curve, 0.0, 0.2), half(curve, 0.0, 1.4)]))
  }

  newborn = refine(with_newborn(mixture, recent), recent)
  var options = [newborn] + splits.map(split => refine(split, recent))

  // A curve that only tucks away a wild reading or two isn't worth a trial. The refit narrows the
  // others without it.
  options.retain(option => supported(option) > supported(mixture))

  // Nor is a wide curve that does no better, and only seems well supported because it takes in the
  // tails of a curve that it covers. It could win for a rare kind, and would hardly ever narrow.
  options.retain(option => {
    covering(option) <= covering(mixture) or lead_over(newborn, option, recent) >= 0.0
  })

  // Two curves really do predict a lopsided kind a little better than one, and would win in the
  // end. So such a pair has to show much more than that.
  options.retain(option => {
    leaning(option) <= leaning(mixture)
      or lead_over(mixture, option, recent) >= 2.0 * charge(recent)
  })

  options
}

// The number of curves that have a neighbor, in a place where one lopsided kind could explain both.
fn leaning(mixture: Mixture) -> Int {
  mixture.curves.count(curve => {
    mixture.scale.is_lopsided_at(curve.center)
      and mixture.curves.count(near => curve.distance(near) < neighbor_distance) > 1
  })
}

fn covering(mixture: Mixture) -> Int {
  List.filled_by(mixture.size(), at => at).count(at => covers_another(mixture, at))
}

fn supported(mixture: Mixture) -> Int {
  mixture.curves.count(curve => curve.weight >= weight_for_a_spread)
}

// Half of a curve's weight, moved by `shift` spreads and scaled in width.
fn half(curve: Curve, shift: F64, scale: F64) -> Curve {
  Curve {
    center: curve.center + shift * curve.spread,
    spread: scale * curve.spread,
    weight: curve.weight / 2.0,
  }
}

// Adds a curve at the reading that is predicted worst, as wide as the nearest curve.
fn with_newborn(mixture: Mixture, recent: [F64]) -> Mixture {
  center = recent.min_by(reading => mixture.score(reading)) else panic("there are readings")
  nearest = mixture.curves.min_by(curve => curve.misfit(center)) else panic("there are curves")
  mixture.replacing([], [Curve { center, spread: nearest.spread, weight: 1.0 }])
}

// The mixture with a newborn in place of the curve at `at`, refined.
fn with_reborn(mixture: Mixture, at: Int, recent: [F64]) -> Mixture {
  require 0 <= at < mixture.size(), mixture.size() > 1

  claim result.curves.size == mixture.curves.size and result.scale == mixture.scale

  refine(with_newborn(mixture.replacing([at], []), recent), recent)
}

// Ranks the options by the lead that they'd have over `baseline`, less the charge for their curves.
fn best_of(options: [Mixture], baseline: Mixture, readings: [F64]) -> Mixture {
  require not options.is_empty()

  claim any option in options { identical(result, option) }

  pars = readings.map(reading => Par(baseline, reading))
  merits = options.map(option => {
    pars.sum(par => par.edge(option, :challenger)) - charge(readings) * F64(option.size())
  })

  options[merits.find_max_by(merit => merit) else panic("there are options")]
}
