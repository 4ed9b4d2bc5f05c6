// A mixture that runs beside the current fit, and takes its place if it predicts clearly better.

import ./mixture { Mixture }

// The lead that changes the number of humps. Scores are natural logarithms, so the trial has found
// its fresh readings about 160,000 times as likely as the current fit did.
pub const winning_lead = 12.0

// Up to this many readings that are unlike the rest, or strays, must not leave a hump behind.
pub const most_strays = 5

// `gain_cap` is the most that one reading can add to a lead, so that no fluke decides a trial. A
// merger's is low because a merged curve is wider than its parts. It would otherwise profit from
// any surprise, such as a new kind of reading between the two.
//
// Two humps that are really one predict almost exactly as their merger does. So a patient merger
// doesn't forget while it's on trial, and pulls ahead once the readings show that one precise curve
// does better than two rough ones. The other merger is for streams that never hold that still.
//
// A widening is judged as a challenger is. It has a style of its own so that it isn't ended in
// favor of a refit that once got ahead, but has since become the same as the fit.
pub table Style  | gain_cap: F64 | forgets: Bool {
  challenger     | 4.0           | true
  widening       | 4.0           | true
  merger         | 0.25          | true
  patient_merger | 0.25          | false
}

pub type Trial {
  pub readonly mixture: Mixture,
  pub readonly style: Style,
  // The sum of its edges over the current fit, on the readings that have arrived since it began.
  pub readonly lead: F64,
  pub readonly controls: List<Control> = [],
  pub readonly probations: List<Probation> = [],
}

// When the fit is out of date, any newer mixture beats it, even one with a needless curve. So a
// trial with an extra curve also has to beat controls, which are just as new and lack that curve.
// The last is the one that was fitted without strays. `deficit` is the trial's lead over one.
pub type Control { pub readonly mixture: Mixture, pub readonly deficit: F64 = 0.0 }

// A curve that only holds strays lets the others narrow, so its trial can get far ahead without it
// ever predicting a reading. It would then cost the fit so little that no trial could soon drop it.
// So the curve at `at` has to earn `owed` by itself, on fresh readings, before its trial can win.
pub type Probation { pub readonly at: Int, pub readonly owed: F64 }

// The curve owes at least a winning lead. Some strays may arrive during the trial, so with its
// worth on the readings that it was built from, it also has to earn more than they could all give
// it.
pub fn Probation.new(mixture: Mixture, at: Int, built_from: [F64]) -> Probation {
  claim result.at == at and not result.owed < 12.0

  beyond_strays = F64(most_strays + 1) * Style.challenger.gain_cap
  Probation { at, owed: max(winning_lead, beyond_strays - worth(mixture, at, built_from)) }
}

// A curve that has already won its place only has to show that it isn't empty, so it owes less.
pub fn Probation.light(at: Int, owed: F64) -> Probation { Probation { at, owed } }

// The lead that the readings give a mixture over itself without the curve at `at`.
fn worth(mixture: Mixture, at: Int, readings: [F64]) -> F64 {
  lead_over(mixture.replacing([at], []), mixture, readings)
}

// The lead that the readings give a challenger over `baseline`, if neither of them learns.
pub fn lead_over(baseline: Mixture, challenger: Mixture, readings: [F64]) -> F64 {
  readings.sum(reading => Par(baseline, reading).edge(challenger, :challenger))
}

// Whether the curve at `at` has a narrower one within two spreads of its center.
pub fn covers_another(mixture: Mixture, at: Int) -> Bool {
  wide = mixture.curves[at]
  mixture.curves.any(other => other.spread < wide.spread and wide.spans(other.center, spreads: 2.0))
}

// How the current fit did on a reading.
pub data Par { reading: F64, score: F64, is_reached: Bool }

pub fn Par.new(fit: Mixture, reading: F64) -> Par {
  claim identical(result.reading, reading) and identical(result.score, fit.score(reading))
  claim result.is_reached == fit.reaches(reading)

  Par { reading, score: fit.score(reading), is_reached: fit.reaches(reading) }
}

// What the reading adds to a rival's lead. A loss counts in full, so that a trial can't win by
// giving up on readings that the fit explains. A reading that is wild to both counts for nothing,
// since it would only reward the wider guess.
pub fn Par.edge(self, rival: Mixture, style: Style) -> F64 {
  // A gain is never more than the rival really did better by, and never decides a trial alone.
  claim if result > 0.0 { result <= rival.score(@reading) - @score and result <= 4.0 }
  claim style == :challenger or style == :widening or not result > 0.25

  // A loss counts in full, unless the reading is wild to both.
  claim if not @is_reached and not rival.reaches(@reading) {
    result == 0.0
  } else if rival.score(@reading) - @score < 0.0 {
    result == rival.score(@reading) - @score
  }

  if not @is_reached and not rival.reaches(@reading) { return 0.0 }
  min(rival.score(@reading) - @score, style.gain_cap)
}

// What a trial was built from earns it nothing.
pub fn Trial.new(
  take mixture: Mixture,
  style: Style,
  controls: [Mixture] = [],
  take probations: List<Probation> = [],
) -> Trial {
  claim result.lead == 0.0
  claim result.controls.size == controls.size and every at, control in result.controls {
    control.deficit == 0.0 and identical(control.mixture, controls[at])
  }

  Trial {
    mixture,
    style,
    lead: 0.0,
    controls: controls.map(start => Control { mixture: start }),
    probations,
  }
}

// Scores the trial on a fresh reading, and only then lets it learn that reading.
pub fn Trial.face(edit self, par: Par, memory: Int) {
  claim identical(@lead, old @lead + par.edge(old @mixture, @style))
  claim @mixture.curves.size == old @mixture.curves.size and @mixture.scale == old @mixture.scale

  spec own_memory = if old @style == :patient_merger { Int.max_value() } else { memory }

  claim @style == old @style and identical(@mixture, (old @mixture).after(par.reading, own_memory))

  // Each control is scored before either side learns the reading, and then learns it too.
  claim @controls.size == old @controls.size and every at, was in old @controls {
    edge = Par(was.mixture, par.reading).edge(old @mixture, @style)
    identical(@controls[at].deficit, was.deficit + edge)
      and identical(@controls[at].mixture, was.mixture.after(par.reading, memory))
  }

  @lead += par.edge(@mixture, @style)
  var most_earned = F64.infinity()
  for edit control in @controls {
    edge = Par(control.mixture, par.reading).edge(@mixture, @style)
    most_earned = max(edge, 0.0)
    control.deficit += edge
    control.mixture.learn(par.reading, memory)
  }

  // A wide curve can take over a real hump's tails, and then seem to be needed for them. So it
  // earns no more than the trial gained on the last control, where that hump still has its tails.
  for edit probation in @probations {
    earned = worth(@mixture, probation.at, [par.reading])
    probation.owed -= if covers_another(@mixture, probation.at) {
      min(earned, most_earned)
    } else {
      earned
    }
  }

  @mixture.learn(par.reading, if @style.forgets { memory } else { Int.max_value() })
}

// What `face` would make of the trial. Claims use this, since they can't edit anything.
pub fn Trial.after(self, par: Par, memory: Int) -> Trial {
  var next = copy self
  next.face(par, memory)
  next
}

// A trial with as many curves as the current fit needs twice the lead. When a hump has vanished,
// the trial that drops it then wins before one that only makes it faint.
pub fn Trial.has_won(self, current_size: Size) -> Bool {
  claim result == is_clear_win(self, current_size)

  if not @controls.all(control => control.deficit >= winning_lead) { return false }
  if @is_on_probation() { return false }
  @lead >= if @mixture.size() == current_size { 2.0 * winning_lead } else { winning_lead }
}

pub fn Trial.is_on_probation(self) -> Bool {
  not @probations.all(probation => probation.owed <= 0.0)
}

// How far the trial has come on the term that it's furthest from meeting. Its lead alone would
// mislead, since that can keep growing while a control or a probation holds it back for good.
fn Trial.standing(self) -> F64 {
  var least = @lead
  for control in @controls { least = min(least, control.deficit) }
  for probation in @probations { least = min(least, winning_lead - probation.owed) }
  least
}

// The trials that go on to the next round: of those that are ahead, the nearest to winning of each
// style and size.
pub fn survivors(take trials: List<Trial>) -> List<Trial> {
  claim every kept in result {
    any trial in old trials { identical(kept, trial) }
  }

  trials.retain(trial => trial.lead > 0.0)
  trials.sort_by(trial => (Int(trial.style), trial.mixture.size(), -trial.standing()))
  trials.dedup_by(trial => (trial.style, trial.mixture.size()))
  trials
}

// The claims are written in terms of these definitions. Their numbers are the ones in README.md,
// and not the code's constants, so that a slip in those is caught.

pub spec fn is_clear_win(trial: Trial, fit_size: Int) -> Bool {
  needed = if trial.mixture.curves.size == fit_size { 24.0 } else { 12.0 }
  trial.lead >= needed
    and every control in trial.controls { control.deficit >= 12.0 }
    and every probation in trial.probations { probation.owed <= 0.0 }
}

// If the trial adds a curve, it has two controls that lack one.
pub spec fn is_controlled(trial: Trial, fit_size: Int) -> Bool {
  trial.mixture.curves.size <= fit_size
    or (trial.controls.size == 2
      and every control in trial.controls { control.mixture.curves.size == fit_size })
}
