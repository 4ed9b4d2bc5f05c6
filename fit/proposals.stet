// Chooses which mixtures are worth a trial. Everything here is judged on readings that it has
// learned, so it only suggests. A poor suggestion loses its trial.

import ./batch { charge }
import ./curve { Curve }
import ./holds { keeps_all, kept_by_mergers, spared_curves, with_holds }
import ./mixture { Mixture }
import ./newcomers { arrival, homecoming }
import ./options { best_of, with_one_fewer }
import ./refits { challenger }
import ./roster { small_share }
import ./splits { partings, peeling }
import ./terms { rare_curves, without_strays }
import ./trial { Trial, is_controlled, lead_over, most_strays }
import ./widenings { widenings }

// The challengers for a round. `known` is how the roster knows the fit's curves. If the first adds
// a curve and is on probation, it may never win, and would keep a real curve from being tried. So
// another is built without the readings that may be strays.
//
// `homes` has the small hump that each curve has left behind, if any, and each of those gets a
// trial too.
pub fn challengers(
  current: Mixture,
  known: [Curve],
  recent: [F64],
  limit: Int,
  homes: [Curve?] = [],
) -> List<Trial> {
  require recent.size > 2 * most_strays, current.size() <= limit, known.size == current.size()

  claim every trial in result {
    trial.lead == 0.0
      and trial.mixture.curves.size <= limit
      and trial.mixture.scale == current.scale
  }

  claim every trial in result { is_controlled(trial, current.curves.size) }

  fit = with_holds(current, recent)
  rare = rare_curves(known)
  spared = spared_curves(fit, known, recent)
  var first = challenger(fit, rare, spared, recent, limit)

  // A refit that stretches a hump over a few wild readings could win on the next few. They may have
  // a curve of their own, but otherwise they're left out.
  if first.mixture.size() <= fit.size() and not keeps_all(first.mixture, spared) {
    tame = recent.filter(reading => fit.reaches(reading))
    if 0 < recent.size - tame.size <= most_strays {
      first = challenger(with_holds(current, tame), rare, spared, tame, limit)
    }
  }

  var trials: List<Trial> = [first]
  if first.mixture.size() > fit.size() and first.is_on_probation() {
    trials.push(challenger(fit, rare, spared, without_strays(recent, rare), limit))
  }

  if fit.size() == limit { return trials }

  // While there's room, a small hump needn't give up its curve to another kind's readings.
  small = spared.filter(curve => curve.weight <= small_share * fit.weight())
  trials.retain(trial => {
    small.all(was => trial.mixture.curves.any(now => was.spans(now.center, spreads: 2.0)))
  })

  if peeling(fit, rare, recent) is some(trial) { trials.push(trial) }

  var rivals = widenings(fit, known, recent)
  for at, left in homes {
    if left is some(home) { rivals.push(homecoming(fit, at, home, rare, recent)) }
  }

  // An extra curve that is fitted to so few readings is often wide enough to live on another's
  // tails, and could win first. So it has to be worth its charge over the known humps.
  trials.retain(trial => {
    trial.mixture.size() <= fit.size()
      or rivals.all(rival => lead_over(rival.mixture, trial.mixture, recent) >= charge(recent))
  })

  // Only long-tailed fitters promise to tell rare kinds apart soon. These trials would change an
  // ordinary one's answers.
  if fit.scale.is_logarithmic { trials.append(partings(fit, rare, recent)) }

  // A refit that gave the newcomer a neighbor's curve could win as fast as its arrival. But if it
  // may only be strays, the fit needs the other trials to recover from them.
  if arrival(fit, known, rare, recent) is some(trial) {
    if trial.mixture.curves[0].weight > F64(most_strays) { return [trial] }
    trials.insert(0, trial)
  }

  rivals + trials
}

// The fit with one curve dropped or two merged, whichever suits the latest readings best. It keeps
// all else that the fit knows, so it can win by a small, steady gain that a challenger would lose
// in its own noise. It's none if there is only one curve, or if every option would lose a live
// hump.
pub fn merger(fit: Mixture, known: [Curve], latest: [F64]) -> Mixture? {
  claim if result is some(smaller) {
    smaller.curves.size < fit.curves.size and smaller.scale == fit.scale
  }

  kept = kept_by_mergers(fit, known, latest)
  options = with_one_fewer(fit, _ => true).filter(option => keeps_all(option, kept))
  if options.is_empty() { none } else { best_of(options, fit, latest) }
}
