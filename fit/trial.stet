// A mixture that runs beside the current fit, and takes its place if it predicts clearly better.

import ./mixture { Mixture }

// The lead that changes the number of humps. Scores are natural logarithms, so the trial has found
// its fresh readings about 160,000 times as likely as the current fit did.
const winning_lead = 12.0

// The most that one reading can add to a lead or take from it, so that no fluke decides a trial.
const largest_edge = 4.0

// The lead is the sum of its edges on the readings that have arrived since the trial began.
pub type Trial { pub readonly mixture: Mixture, pub readonly lead: F64 }

// What a trial was built from earns it nothing.
pub fn Trial.new(take mixture: Mixture) -> Trial {
  claim result.lead == 0.0

  Trial { mixture, lead: 0.0 }
}

// Scores the trial on a fresh reading, and only then lets it learn that reading.
pub fn Trial.face(edit self, reading: F64, score_to_beat: F64, memory: Int) {
  claim identical(@lead, old @lead + edge((old @mixture).score(reading), score_to_beat))

  @lead += edge(@mixture.score(reading), score_to_beat)
  @mixture.learn(reading, memory)
}

// A trial with as many curves as the current fit needs twice the lead. When a hump has vanished,
// the trial that drops it then wins before one that only makes it faint.
pub fn Trial.has_won(self, current_size: Size) -> Bool {
  @lead >= if @mixture.size() == current_size { 2.0 * winning_lead } else { winning_lead }
}

// How much better one score is than another, as far as a single reading may count.
pub fn edge(score: F64, score_to_beat: F64) -> F64 {
  min(max(score - score_to_beat, -largest_edge), largest_edge)
}

// The trials that go on to the next round: of those that are ahead, the best of each size.
pub fn survivors(take trials: List<Trial>) -> List<Trial> {
  trials.retain(trial => trial.lead > 0.0)
  trials.sort_by(trial => (trial.mixture.size(), -trial.lead))
  trials.dedup_by(trial => trial.mixture.size())
  trials
}
