// A mixture that runs beside the current fit, and takes its place if it predicts clearly better.

import ./mixture { Mixture }

// The lead that changes the number of humps. Scores are natural logarithms, so the trial has found
// its fresh readings about 160,000 times as likely as the current fit did.
const winning_lead = 12.0

// The most that one reading can add to a lead, so that no fluke decides a trial.
pub const largest_gain = 4.0

// The same for a trial that has to win by steady gains. A merged curve is wider than its parts, so
// it would otherwise profit from any surprise, such as a new kind of reading between the two.
pub const steady_gain = 0.25

// The lead is the sum of its edges on the readings that have arrived since the trial began.
pub type Trial { pub readonly mixture: Mixture, pub readonly gain_cap: F64, pub readonly lead: F64 }

// How the current fit did on a reading, which is wild if it's out of reach of all the fit's curves.
pub data Par { score: F64, is_wild: Bool }

pub fn Par.new(fit: Mixture, reading: F64) -> Par {
  Par { score: fit.score(reading), is_wild: not fit.curves.any(curve => curve.reaches(reading)) }
}

// What a score adds to a lead. A loss counts in full, so that a trial can't win by giving up on
// readings that the fit explains. But on a wild reading, both scores are guesses about far tails.
pub fn Par.edge(self, score: F64, gain_cap: F64) -> F64 {
  edge = min(score - @score, gain_cap)
  if @is_wild { max(edge, -gain_cap) } else { edge }
}

// What a trial was built from earns it nothing.
pub fn Trial.new(take mixture: Mixture, gain_cap: F64 = largest_gain) -> Trial {
  claim result.lead == 0.0

  Trial { mixture, gain_cap, lead: 0.0 }
}

// Scores the trial on a fresh reading, and only then lets it learn that reading.
pub fn Trial.face(edit self, reading: F64, par: Par, memory: Int) {
  claim identical(@lead, old @lead + par.edge((old @mixture).score(reading), @gain_cap))

  @lead += par.edge(@mixture.score(reading), @gain_cap)
  @mixture.learn(reading, memory)
}

// A trial with as many curves as the current fit needs twice the lead. When a hump has vanished,
// the trial that drops it then wins before one that only makes it faint.
pub fn Trial.has_won(self, current_size: Size) -> Bool {
  @lead >= if @mixture.size() == current_size { 2.0 * winning_lead } else { winning_lead }
}

// The trials that go on to the next round: of those that are ahead, the best of each size.
pub fn survivors(take trials: List<Trial>) -> List<Trial> {
  trials.retain(trial => trial.lead > 0.0)
  trials.sort_by(trial => (trial.mixture.size(), -trial.lead))
  trials.dedup_by(trial => trial.mixture.size())
  trials
}
