// Fits a small mixture of bell curves, or humps, to numbers as they arrive. It decides how many
// kinds of reading there are, and where one gives way to another.

pub module

import ./fit/boundaries { crossings }
import ./fit/curve { Curve, standard_score }
import ./fit/mixture { Mixture, is_overlooked }
import ./fit/proposals
import ./fit/roster { Roster }
import ./fit/scale { Scale }
import ./fit/trial { Par, Trial, is_clear_win, is_controlled, survivors }

// The first hump is worked out directly from this many readings. Until then too little is known to
// say that a reading is wild.
const opening_size = 32

// Each round of this many readings ends by starting new trials, which are built from the last two
// rounds. The first rounds are shorter, so that a new fitter finds its humps sooner.
const round_size = 128

// The least spread that a hump may have, in the readings' own units, from 1e-50 to 1e100.
pub type Floor = scale.Floor

// The most humps that there may be.
pub type Limit = Int where it >= 1

// About how many recent readings the fit reflects. A trial starts from 256, so it can't be fewer.
pub type Memory = Int where it >= 256

// The center is the reading at the middle of the hump's curve, and center plus spread is the one a
// standard deviation above it. The share is a fraction of all recent readings.
pub data Hump { id: Int, center: F64, spread: F64, share: F64 }

// The probability that a reading belongs to the hump with this id.
pub data Membership { id: Int, probability: F64 }

// A place where one hump gives way to another. `below` and `above` are the ids of the likeliest
// humps for a reading just below `at` and just above it.
pub data Boundary { at: F64, below: Int, above: Int }

// The failure for a reading that is NaN, infinite, too large to square safely, or below the
// `lowest` that the fitter accepts.
pub data BadReading { value: F64, lowest: F64 = -1e100 }

BadReading is Shown {
  fn text(self) -> Text {
    // A float's exponent prints with a plus sign.
    lowest = "{@lowest}".replace("+", "")
    "a reading must be a number from {lowest} to 1e100, but got {@value}"
  }
}

// The failure for a fraction that isn't strictly between 0 and 1.
pub data BadFraction { fraction: F64 }

BadFraction is Shown {
  fn text(self) -> Text {
    "a fraction must be strictly between 0 and 1, but got {@fraction}"
  }
}

// The failure for a limit that is below 1, or below the number of humps that are `listed`.
pub data BadLimit { limit: Int, listed: Int }

BadLimit is Shown {
  fn text(self) -> Text {
    if @limit < 1 { return "a limit must be 1 or more, but got {@limit}" }
    "a limit must leave room for the {@listed} humps that are listed, but got {@limit}"
  }
}

pub type Fitter {
  pub readonly floor: Floor,
  pub readonly limit: Limit,
  pub readonly memory: Memory,
  pub readonly long_tailed: Bool,
  // The number of readings that have been added.
  pub readonly count: Int,
  // Until the first reading, this has a placeholder that is never shown.
  fit: Mixture,
  roster: Roster,
  trials: List<Trial>,
  // The readings of this round and the one before it, as places on the fit's scale.
  recent: List<F64>,
}
  claim @fit.curves.size <= @limit and @fit.scale == Scale(@floor, @long_tailed)
  claim every trial in @trials {
    trial.mixture.curves.size <= @limit and trial.mixture.scale == @fit.scale
  }
  claim every trial in @trials { is_controlled(trial, @fit.curves.size) }
  claim @roster.entries.size == @fit.curves.size
  claim @count >= 0 and if @count < opening_size { @fit.curves.size == 1 and @trials.is_empty() }
  claim every method {
    @floor == old @floor and @memory == old @memory and @long_tailed == old @long_tailed
  }
  claim every method except [set_limit] { @limit == old @limit }

// Choose a floor no smaller than the step between possible readings, such as 1.0 for whole
// milliseconds. With a smaller one, each common value looks like a hump of its own.
//
// A `long_tailed` fitter is for kinds that trail off to the right, as response times do. Its humps
// are bell curves in ln(reading + floor), and it refuses negative readings. Its floor and its
// answers are still in the readings' own units.
pub fn Fitter.new(
  floor: Floor,
  limit: Limit = 5,
  memory: Memory = 1000,
  long_tailed: Bool = false,
) -> Fitter {
  claim result.floor == floor and result.limit == limit and result.memory == memory
  claim result.long_tailed == long_tailed and result.count == 0 and has_window(result)

  fit = single_curve([0.0], Scale(floor, long_tailed))
  Fitter {
    floor,
    limit,
    memory,
    long_tailed,
    count: 0,
    fit,
    roster: Roster.new(),
    trials: [],
    recent: [],
  }
}

// Learns a reading. A few wild ones are counted and kept for trials, but move no hump.
pub fn Fitter.add(edit self, value: F64) fails BadReading {
  spec place = (old @fit.scale).place_of(value)

  claim fails == not is_accepted(value, @long_tailed)
  claim if fails { identical(self, old self) } else { @count == old @count + 1 }

  // The number of humps changes only to that of a trial whose lead has reached 12. A lead starts at
  // zero, and grows only by how the trial predicted a reading before the call that learned it.
  claim if @fit.curves.size != old @fit.curves.size { was_won(@fit, old @trials, old @fit, place) }
  claim if succeeds {
    every trial in @trials {
      trial.lead == 0.0 or was_earned(trial, old @trials, old @fit, place)
    }
  }

  // If a trial wins, it becomes the fit, and no other lead outlives the fit that it was earned on.
  // Otherwise the fit learns or overlooks it with the whole memory, and each curve keeps its
  // identifier.
  claim if succeeds and @count > opening_size {
    if has_winner(old self, place) {
      is_winner(@fit, old self, place) and every trial in @trials { trial.lead == 0.0 }
    } else {
      identical(@fit, (old @fit).after(place, @memory)) and @roster.ids() == (old @roster).ids()
    }
  }

  // No trial runs during the opening, so the first hump keeps its identifier.
  claim if @count <= opening_size { @roster.ids() == (old @roster).ids() }

  // A few wild readings move no hump, unless a trial wins.
  claim if succeeds and @count > opening_size and not has_winner(old self, place) {
    if is_overlooked(old @fit, place) { identical(@fit.curves, old @fit.curves) }
  }

  // What is kept for building trials is the latest readings, in order, and no more than 256.
  claim if succeeds {
    all = old @recent + [place]
    @recent.size <= all.size and identical(@recent, all[all.size - @recent.size..])
  }

  claim if succeeds and has_window(old self) { has_window(self) }

  // An identifier is either carried on or has never been used.
  claim every id in @roster.ids() { (old @roster).ids().has(id) or id > old @roster.last_id }
  claim @roster.last_id >= old @roster.last_id

  reading = @checked_place(value)
  @count += 1
  @recent.push(reading)
  if @count <= opening_size {
    @fit = single_curve(@recent, @fit.scale)
  } else {
    @run_trials(reading)
  }

  if @count == opening_size or @count == round_size / 2 or @count % round_size == 0 { @end_round() }
}

// Has the fit and each trial predict a reading and then learn it, and adopts a trial that has won.
fn Fitter.run_trials(edit self, reading: F64) {
  require @count > opening_size

  claim @count == old @count and identical(@recent, old @recent)
  claim if @fit.curves.size != old @fit.curves.size {
    was_won(@fit, old @trials, old @fit, reading)
  }

  claim every trial in @trials { was_earned(trial, old @trials, old @fit, reading) }
  claim if has_winner(old self, reading) {
    is_winner(@fit, old self, reading) and @trials.is_empty()
  } else {
    identical(@fit, (old @fit).after(reading, @memory))
      and identical(@roster, old @roster)
      and @trials.size == old @trials.size
      and every at, trial in old @trials { identical(@trials[at], faced(trial, old self, reading)) }
  }

  claim every id in @roster.ids() { (old @roster).ids().has(id) or id > old @roster.last_id }
  claim @roster.last_id >= old @roster.last_id

  par = Par(@fit, reading)
  @fit.learn(reading, @memory)
  for edit trial in @trials { trial.face(par, @memory) }

  prove every at, trial in old @trials { identical(@trials[at], faced(trial, old self, reading)) }

  prove has_winner(old self, reading)
    == any trial in @trials { is_clear_win(trial, old @fit.curves.size) }

  // Of two winners, the earlier is adopted. Survivors come first, then challengers, then mergers.
  winner = @trials.first_where(trial => trial.has_won(@fit.size())) else return
  @roster.hand_over(@fit.curves, winner.mixture.curves)
  @fit = winner.mixture

  // The others' leads were over a fit that is now gone.
  @trials.clear()
}

fn Fitter.end_round(edit self) {
  require @count >= opening_size

  claim @count == old @count and identical(@fit, old @fit)
  claim identical(@recent, if old @recent.size == 256 { (old @recent)[128..] } else { old @recent })
  claim @roster.ids() == (old @roster).ids() and @roster.last_id == old @roster.last_id
  claim every trial in @trials {
    trial.lead == 0.0 or any before in old @trials { identical(trial, before) }
  }

  if @count % (2 * round_size) == 0 { @roster.remember(@fit.curves, @recent) }
  @trials = survivors(@trials)
  known = @roster.known(@fit.curves)
  homes = @roster.left_behind(@fit.curves)
  @trials.append(proposals.challengers(@fit, known, @recent, @limit, homes))
  if proposals.merger(@fit, known, @recent.last_items(round_size)) is some(merger) {
    @trials.push(Trial(merger, :merger))
    @trials.push(Trial(merger, :patient_merger))
  }

  if @recent.size == 2 * round_size { @recent.remove_range(0, round_size) }
}

// Changes the most humps that there may be, at once. A limit below the number that are listed is
// refused, since one of them would have to go without a trial, and lose its identifier.
pub fn Fitter.set_limit(edit self, limit: Int) fails BadLimit {
  claim fails == (limit < 1 or (@count > 0 and limit < old @fit.curves.size))
  claim if succeeds { @limit == limit }
  claim if fails or limit == old @limit { identical(self, old self) }

  // The humps, their identifiers and the kept readings are untouched.
  claim @count == old @count and identical(@recent, old @recent)
  claim identical(@fit, old @fit) and identical(@roster, old @roster)

  // Trials go on as they were if they have room. But if a full fitter gets more, only those with
  // fewer curves do.
  claim if succeeds {
    most = if old @fit.curves.size == old @limit and limit > old @limit {
      old @limit - 1
    } else {
      limit
    }

    identical(@trials, (old @trials).filter(trial => trial.mixture.curves.size <= most))
  }

  listed = if @count == 0 { 0 } else { @fit.size() }
  if limit < 1 or limit < listed { fail BadLimit { limit, listed } }

  // A full fitter's refits may give one hump's curve to another kind. With room, it can have both.
  gains_room = @fit.size() == @limit and limit > @limit
  most_curves = if gains_room { @fit.size() - 1 } else { limit }
  @trials.retain(trial => trial.mixture.size() <= most_curves)
  @limit = limit
}

// The humps, from the lowest center to the highest. There are none before the first reading.
pub fn Fitter.humps(self) -> List<Hump> {
  claim result.size == if @count == 0 { 0 } else { @fit.curves.size }
  claim result.size <= @limit and (result.size == 0) == (@count == 0)
  claim every hump in result { hump.spread >= @floor and @roster.ids().has(hump.id) }
  claim if @long_tailed {
    every hump in result { is_accepted(hump.center, true) and hump.spread.is_finite() }
  }

  claim every i in 0..result.size {
    every j in 0..i {
      result[j].center <= result[i].center and result[j].id != result[i].id
    }
  }

  // An identifier is listed with its own curve.
  claim every hump in result {
    any at, curve in @fit.curves {
      hump.id == @roster.entries[at].id
        and identical(hump.center, @fit.scale.listed_center(curve.center))
        and identical(hump.spread, @fit.scale.listed_spread(curve.center, curve.spread))
    }
  }

  total = @fit.weight()
  @by_center().map(at => {
    curve = @fit.curves[at]
    Hump {
      id: @roster.entries[at].id,
      center: @fit.scale.listed_center(curve.center),
      spread: @fit.scale.listed_spread(curve.center, curve.spread),
      share: curve.weight / total,
    }
  })
}

// The probability that a reading belongs to each hump, in the order of `humps`. The reading isn't
// learned.
pub fn Fitter.memberships(self, value: F64) -> List<Membership> fails BadReading {
  claim fails == not is_accepted(value, @long_tailed)
  claim if succeeds and Fitter.humps(self) returns listed {
    result.size == listed.size and every at, hump in listed { result[at].id == hump.id }
  }

  portions = @fit.portions(@checked_place(value))
  @by_center().map(at => Membership { id: @roster.entries[at].id, probability: portions[at] })
}

// The id of the hump that a reading most probably belongs to, or none before the first reading.
pub fn Fitter.likeliest(self, value: F64) -> Int? fails BadReading {
  claim fails == not is_accepted(value, @long_tailed)
  claim if succeeds {
    if result is some(id) { @count > 0 and @roster.ids().has(id) } else { @count == 0 }
  }

  reading = @checked_place(value)
  if @count == 0 { none } else { @roster.entries[@fit.likeliest(reading)].id }
}

// The places where the likeliest hump changes, from lowest to highest, out to three spreads beyond
// the outermost humps. A narrow hump inside a wide one has a boundary on each side, and a hump that
// is never the likeliest has none. A long-tailed fitter leaves out any that it would refuse as a
// reading.
pub fn Fitter.boundaries(self) -> List<Boundary> {
  claim if @long_tailed {
    every boundary in result { is_accepted(boundary.at, true) }
  }

  all = crossings(@fit).map(crossing => Boundary {
    at: @fit.scale.reading_at(crossing.at),
    below: @roster.entries[crossing.below].id,
    above: @roster.entries[crossing.above].id,
  })

  if @long_tailed { all.filter(boundary => @fit.scale.accepts(boundary.at)) } else { all }
}

// The reading that has this fraction of a hump's curve below it, such as 0.95 for the 95th
// percentile, or else the nearest one that the fitter accepts. It's none if the id isn't listed.
pub fn Fitter.percentile(self, id: Int, fraction: F64) -> F64? fails BadFraction {
  claim fails == not (0.0 < fraction < 1.0)
  claim if succeeds {
    (result is not none) == (@count > 0 and @roster.ids().has(id))
  }

  claim if succeeds and result is some(reading) { is_accepted(reading, @long_tailed) }

  if not (0.0 < fraction < 1.0) { fail BadFraction { fraction } }
  if @count == 0 { return none }
  curve = @fit.curves[try @roster.entries.find_where(entry => entry.id == id)]
  @fit.scale.reading_beside(curve.center, standard_score(fraction) * curve.spread)
}

// The positions of the curves, in the order that callers see them.
fn Fitter.by_center(self) -> List<Int> {
  if @count == 0 { return [] }
  List
    .filled_by(@fit.size(), at => at)
    .sorted_by(at => @fit.scale.listed_center(@fit.curves[at].center))
}

fn single_curve(readings: [F64], scale: Scale) -> Mixture {
  Mixture([Curve.around(readings, scale)], scale)
}

fn Fitter.checked_place(self, value: F64) -> F64 {
  if not @fit.scale.accepts(value) {
    fail BadReading { value, lowest: @fit.scale.lowest_reading() }
  }

  @fit.scale.place_of(value)
}

// The claims are written in terms of these definitions. In each, `fit` and the trials are as they
// were before the reading arrived.

spec fn is_accepted(value: F64, long_tailed: Bool) -> Bool {
  -1e100 <= value <= 1e100 and not (long_tailed and value < 0.0)
}

spec fn lead_after(trial: Trial, fit: Mixture, reading: F64) -> F64 {
  trial.lead + Par(fit, reading).edge(trial.mixture, trial.style)
}

spec fn was_won(successor: Mixture, trials: [Trial], fit: Mixture, reading: F64) -> Bool {
  any trial in trials {
    trial.mixture.curves.size == successor.curves.size and lead_after(trial, fit, reading) >= 12.0
  }
}

spec fn was_earned(later: Trial, trials: [Trial], fit: Mixture, reading: F64) -> Bool {
  any trial in trials {
    trial.mixture.curves.size == later.mixture.curves.size
      and identical(later.lead, lead_after(trial, fit, reading))
  }
}

// The kept readings go back to the start of the round before this one.
spec fn has_window(fitter: Fitter) -> Bool {
  fitter.recent.size == if fitter.count < 256 { fitter.count } else { 128 + fitter.count % 128 }
}

spec fn faced(trial: Trial, before: Fitter, reading: F64) -> Trial {
  trial.after(Par(before.fit, reading), before.memory)
}

spec fn has_winner(before: Fitter, reading: F64) -> Bool {
  any trial in before.trials {
    is_clear_win(faced(trial, before, reading), before.fit.curves.size)
  }
}

spec fn is_winner(successor: Mixture, before: Fitter, reading: F64) -> Bool {
  any trial in before.trials {
    later = faced(trial, before, reading)
    is_clear_win(later, before.fit.curves.size) and identical(successor, later.mixture)
  }
}
