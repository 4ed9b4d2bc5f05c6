import ./curve { Curve }
import ./scale { Scale }

fn bells(centers: [F64]) -> Mixture {
  Mixture(centers.map(center => Curve { center, spread: 1.0, weight: 1.0 }), Scale(0.01))
}

test "a trial is scored on a reading before it learns it" {
  // This curve is so light that learning first would move it halfway to the reading.
  var trial = Trial(bells([0.0]), :challenger)
  trial.face(Par(bells([2.0]), 2.0), 1000)
  expect trial.lead.is_near(-2.0, 1e-12)
  expect trial.mixture.curves[0].center == 1.0
}

test "each control is scored on a reading, and then learns it" {
  var trial = Trial(bells([1.0]), :challenger, controls: [bells([0.0]), bells([4.0])])
  trial.face(Par(bells([2.0]), 2.0), 1000)
  [low, high] = trial.controls else panic("there are two controls")
  expect low.deficit.is_near(1.5, 1e-12) and low.mixture.curves[0].center == 1.0
  expect high.deficit.is_near(1.5, 1e-12) and high.mixture.curves[0].center == 3.0
}

test "a needless curve doesn't win just because its control started out of date" {
  var trial = Trial(bells([0.0, 9.0]), :challenger, controls: [bells([3.0])])
  for at in 0..100 {
    trial.face(Par(bells([4.0]), F64(at % 3 - 1)), 1000)
    expect not trial.has_won(1)
  }

  expect trial.lead > 100.0
}

test "a trial and its controls forget as the fit does, but a patient merger doesn't" {
  (style, weight): (Style, F64) =
    each((:challenger, 300.0), (:merger, 300.0), (:patient_merger, 2001.0))
  var trial = Trial(bells([0.0]), style, controls: [bells([0.0])])
  for at in 0..2000 { trial.face(Par(bells([0.0]), F64(at % 3 - 1)), 300) }
  expect trial.mixture.weight().is_near(weight, 1e-9)
  expect trial.controls[0].mixture.weight().is_near(300.0, 1e-9)
}

test "it takes three readings to win, however badly the current fit predicts them" {
  var trial = Trial(bells([0.0, 9.0]), :challenger)
  for _ in 0..3 {
    expect not trial.has_won(1)
    trial.face(Par(bells([-1e6]), 9.0), 1000)
  }

  expect trial.has_won(1) and not trial.has_won(2)
}

test "a trial needs a lead of 12 to change the number of curves, and of 24 to keep it" {
  (fit_size, needed) = each((1, 12.0), (2, 24.0), (3, 12.0))
  var trial = Trial(bells([0.0, 9.0]), each(Style.all))
  trial.lead = needed.nextafter(0.0)
  expect not trial.has_won(fit_size)
  trial.lead = needed
  expect trial.has_won(fit_size)
}

test "a trial needs a lead of 12 over each control, and nothing owed by any curve" {
  at = each(0, 1)
  controls = List.filled(2, Control { mixture: bells([0.0]), deficit: 12.0 })
  probations = List.filled_by(2, curve => Probation { at: curve, owed: 0.0 })
  trial = Trial {
    mixture: bells([0.0, 9.0]),
    style: :challenger,
    lead: 100.0,
    controls,
    probations,
  }

  expect trial.has_won(1)

  var behind = copy trial, owing = copy trial
  behind.controls[at].deficit = each(12.0.nextafter(0.0), F64.nan())
  owing.probations[at].owed = each(1e-9, F64.nan())
  expect not behind.has_won(1) and not owing.has_won(1)
}

test "one reading gives a challenger or a widening at most 4, and a merger at most a quarter" {
  (style, most): (Style, F64) =
    each((:challenger, 4.0), (:widening, 4.0), (:merger, 0.25), (:patient_merger, 0.25))
  expect Par(bells([0.0]), 9.0).edge(bells([9.0]), style) == most
  expect Par(bells([0.5]), 0.0).edge(bells([0.0]), style).is_near(0.125, 1e-12)
}

test "a needless curve doesn't win just because the fit is out of date" {
  var trial = Trial(bells([0.0, 9.0]), :challenger, controls: [bells([4.0]), bells([0.0])])
  for at in 0..100 { trial.face(Par(bells([4.0]), F64(at % 3 - 1)), 1000) }
  expect trial.lead > 100.0 and not trial.has_won(1)
}

test "a curve on probation holds its trial back until it has predicted fresh readings" {
  curves =
    [(0.0, 1000.0), (50.0, 1.0)].map(((center, weight)) => Curve { center, spread: 1.0, weight })
  mixture = Mixture(curves, Scale(1.0))

  // However many readings it was built from, it takes three fresh ones, and six in all.
  (built_from, needed) = each((1, 5), (2, 4), (3, 3), (20, 3))
  probation = Probation(mixture, 1, List.filled(built_from, 50.0))
  var trial = Trial(mixture, :challenger, probations: [probation])
  trial.lead = 100.0
  for _ in 0..needed {
    expect not trial.has_won(1)
    trial.face(Par(bells([0.0]), 50.0), 1000)
  }

  expect trial.has_won(1)
}

test "a curve on probation owes more for each reading that does better without it" {
  var trial = Trial(bells([0.0, 90.0]), :challenger, probations: [Probation { at: 1, owed: 12.0 }])
  trial.face(Par(bells([0.0]), 0.0), 1000)
  expect trial.probations[0].owed.is_near(12.0 + 2.0.ln(), 1e-12)
}

test "a wide curve earns nothing on another's tails, if the last control predicts them as well" {
  (center, covers) = each((9.0, true), (11.0, false))
  mixture = bells([0.0]).replacing([], [Curve { center, spread: 5.0, weight: 1.0 }])
  (last, is_beaten) = each((mixture, false), (bells([9.0]), false), (bells([0.0]), true))
  var trial = Trial(mixture, :challenger, [bells([0.0]), last], [Probation { at: 0, owed: 12.0 }])
  trial.face(Par(bells([0.0]), 9.0), 1000)
  expect trial.probations[0].owed == if covers and not is_beaten { 12.0 } else { 8.0 }
}

test "a loss counts in full, unless the reading is wild to both" {
  fit = bells([0.0, 100.0])
  expect Par(fit, 100.0).edge(bells([0.0]), :challenger) < -4000.0
  expect Par(fit, 200.0).edge(bells([0.0]), :challenger) == 0.0
}

test "only the best trial of each style and size survives a round, and only if it's ahead" {
  trials: List<Trial> = [
    Trial { mixture: bells([0.0, 1.0]), style: :challenger, lead: 2.0 },
    Trial { mixture: bells([0.0]), style: :challenger, lead: 1.0 },
    Trial { mixture: bells([0.0, 2.0]), style: :challenger, lead: 5.0 },
    Trial { mixture: bells([0.0, 1.0, 2.0]), style: :challenger, lead: -1.0 },
    Trial { mixture: bells([0.0]), style: :merger, lead: 0.5 },
  ]

  expect survivors(trials).map(trial => trial.lead) == [1.0, 5.0, 0.5]
}

test "a trial that a control or a probation holds back gives way to one nearer to winning" {
  (controls, probations): (List<Control>, List<Probation>) = each(
    ([Control { mixture: bells([0.0]), deficit: 1.0 }], []),
    ([], [Probation { at: 1, owed: 11.0 }]),
  )

  mixture = bells([0.0, 9.0])
  held = Trial { mixture, style: :challenger, lead: 100.0, controls, probations }
  (lead, survivor) = each((0.5, 100.0), (1.5, 1.5))
  rival = Trial { mixture, style: :challenger, lead }
  expect survivors([held, rival]).map(trial => trial.lead) == [survivor]
}
