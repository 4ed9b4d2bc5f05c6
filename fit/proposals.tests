import ./scale { Scale }
import /tests/helpers/curves {
  around, bell, debts, long_tailed, mixture_of, neighbors, shapes, tightly_around,
}

// The curve, once it has missed too many readings to be waited for.
fn stopped(curve: Curve) -> Curve { Curve { ..curve, idle: 500 } }

fn challenger_for(fit: Mixture, recent: [F64], limit: Int = 5) -> Trial {
  challengers(fit, fit.curves, recent, limit)[0]
}

test "a trial that adds a curve has a control with the strays, and then one without them" {
  recent = around(10.0, 240) + [298.0, 299.0, 300.0, 301.0, 302.0]
  trial = challenger_for(mixture_of([bell(16.0, 40.0, 1000.0)]), recent)
  expect trial.mixture.size() == 2
  expect trial.controls.map(control => control.mixture.size()) == [1, 1]

  stretched = trial.controls[0].mixture.curves[0]
  expect stretched.weight == 245.0 and stretched.center > 10.1 and stretched.spread > 1.2
  clean = trial.controls[1].mixture.curves[0]
  expect clean.weight == 240.0
    and clean.center.is_near(10.0, 1e-9)
    and clean.spread.is_near(1.0, 1e-9)
}

test "it takes three similar readings to suggest a curve" {
  (count, size) = each((1, 1), (2, 1), (3, 2))
  recent = around(10.0, 240) + around(300.0, count)
  expect challenger_for(mixture_of([bell(10.0, 1.0, 1000.0)]), recent).mixture.size() == size
}

test "two outlying readings don't suggest a wide curve, but they do if they're on either side" {
  (other, size) = each((17.5, 1), (3.0, 2))
  recent = around(10.0, 64) + [17.0, other]
  expect challenger_for(mixture_of([bell(10.0, 1.0, 1000.0)]), recent).mixture.size() == size
}

test "a new curve is on probation if it rests on fewer than 16 readings" {
  (count, owed): (Int, List<F64>) = each((5, [12.0]), (15, [12.0]), (16, []))
  recent = around(10.0, 240) + around(300.0, count)
  trial = challenger_for(mixture_of([bell(10.0, 1.0, 1000.0)]), recent)
  expect trial.mixture.size() == 2 and trial.probations.map(probation => probation.owed) == owed
  expect trial.probations.all(probation => trial.mixture.curves[probation.at].center > 290.0)
}

test "a rare hump owes one reading beside a thin newcomer, and nothing beside a common one" {
  (count, owed): (Int, List<(F64, F64)>) = each((5, [(-500.0, 3.0), (300.0, 12.0)]), (16, []))
  fit = mixture_of([bell(10.0, 1.0, 980.0), bell(-500.0, 1.0, 20.0)])
  trial = challenger_for(fit, around(10.0, 224) + around(-500.0, 4) + around(300.0, count))
  expect trial.mixture.size() == 3 and debts(trial) == owed
}

test "a curve that has had none of the recent readings is moved to a thin newcomer" {
  (idle, count, size) = each((256, 15, 2), (255, 15, 3), (256, 16, 3))
  fit = mixture_of([bell(10.0, 1.0, 980.0), Curve { ..bell(-500.0, 1.0, 20.0), idle }])
  trial = challenger_for(fit, around(10.0, 256 - count) + around(300.0, count))
  expect trial.mixture.size() == size and shapes(trial)[size - 2..] == [(10.0, 1.0), (300.0, 1.0)]
}

test "while the first challenger is on probation for strays, a second tries a real curve" {
  strays = each(around(60.0, 5), [])
  recent = around(10.0, 120) + around(14.0, 120) + strays
  fit = mixture_of([Curve.around(recent, Scale(1.0))])
  trials = challengers(fit, fit.curves, recent, 5)
  expect trials.map(trial => trial.is_on_probation())
    == if strays.is_empty() { [false] } else { [true, false] }
  last = trials[trials.size - 1]
  expect last.mixture.curves.map(curve => curve.center.round()).sorted() == [10.0, 14.0]
}

test "a challenger drops a scarce curve only once it has missed 2,000 readings" {
  (idle, size) = each((2000, 2), (2001, 1))
  fit = mixture_of([bell(10.0, 1.0, 990.0), Curve { ..bell(500.0, 1.0, 10.0), idle }])
  expect challenger_for(fit, around(10.0, 256)).mixture.size() == size
}

test "a curve is only scarce if it expects fewer than 8 of the readings" {
  (weight, size) = each((7.9, 2), (8.0, 1))
  fit = mixture_of([bell(10.0, 1.0, 256.0 - weight), stopped(bell(500.0, 1.0, weight))])
  expect challenger_for(fit, around(10.0, 256)).mixture.size() == size
}

test "what is fitted without the strays still has a rare hump's readings" {
  fit = mixture_of([bell(12.0, 2.0, 980.0), bell(-500.0, 1.0, 20.0)])
  recent = around(10.0, 120) + around(14.0, 120) + around(-500.0, 4) + around(60.0, 5)
  [newcomer, first, second] = challengers(fit, fit.curves, recent, 5) else panic("there are three")
  for mixture in [newcomer.controls[1].mixture, first.controls[1].mixture, second.mixture] {
    expect mixture.curves.filter(curve => curve.center < 0.0).map(curve => curve.weight) == [4.0]
  }
}

test "at the limit, a needless curve is moved to where it's needed, and is on probation if thin" {
  (count, is_thin) = each((40, false), (10, true))
  fit = mixture_of([bell(10.0, 1.0, 400.0), bell(10.0, 1.0, 400.0), bell(100.0, 1.0, 200.0)])
  recent = around(10.0, 160) + around(100.0, 48) + around(130.0, count)
  [trial] = challengers(fit, fit.curves, recent, 3) else panic("there is one")
  expect trial.mixture.curves.map(curve => curve.center.round()).sorted() == [10.0, 100.0, 130.0]
  expect trial.is_on_probation() == is_thin
}

test "a merger drops the curve that the latest readings don't need, and leaves the others alone" {
  kept = [bell(10.0, 1.0, 600.0), bell(90.0, 1.0, 300.0)]
  fit = mixture_of(kept + [stopped(bell(500.0, 1.0, 100.0))])
  expect merger(fit, fit.curves, around(10.0, 64) + around(90.0, 32)) == mixture_of(kept)
  expect merger(mixture_of(kept[..1]), kept[..1], around(10.0, 64)) is none
}

// A newcomer at 60 has the curve of a small hump at 40, whose readings still come now and then.
fn swamped() -> Mixture { mixture_of([bell(10.0, 1.0, 500.0), bell(59.0, 4.0, 500.0)]) }

test "a hump that was left behind is tried in its old shape, however few its recent readings" {
  home = bell(40.0, 3.0, 20.0)
  recent = around(10.0, 128) + around(60.0, 112) + around(42.0, each(0, 1, 4))
  trial = challengers(swamped(), [bell(10.0, 1.0, 980.0), home], recent, 5, [none, home])[0]
  expect shapes(trial) == [(10.0, 1.0), (40.0, 3.0), (60.0, 1.0)]
  expect trial.controls.size == 2 and not trial.is_on_probation()
}

test "a hump that was left behind isn't tried at the limit" {
  recent = around(10.0, 128) + around(60.0, 112) + around(40.0, 4)
  trials = challengers(swamped(), swamped().curves, recent, 2, [none, bell(40.0, 3.0, 20.0)])
  expect trials.all(trial => trial.mixture.size() <= 2)
}

test "another extra curve is only tried beside it if that explains clearly more" {
  (extra, count): (List<F64>, Int) = each((around(40.0, 32), 1), (around(20.0, 32), 3))
  recent = around(10.0, 128) + around(60.0, 96) + extra
  trials = challengers(swamped(), swamped().curves, recent, 5, [none, bell(40.0, 1.0, 20.0)])
  expect trials.size == count and trials.all(trial => trial.mixture.size() == 3)
}

test "a merger spares a small hump that has readings, unless it's much the same as another" {
  (center, readings, is_spared) = each((60.0, 1, true), (60.0, 0, false), (51.5, 1, false))
  fit = mixture_of([
    bell(10.0, 1.0, 900.0),
    bell(50.0, 1.0, 50.0),
    stopped(bell(center, 1.0, 50.0)),
  ])
  latest = around(10.0, 112) + around(50.0, 1) + around(center, readings)
  expect (merger(fit, fit.curves, latest) is none) == is_spared
}

test "a neighbor's readings don't spare a small hump, even if they're within its range" {
  fit = mixture_of([bell(10.0, 1.0, 900.0), bell(50.0, 15.0, 100.0)])
  expect merger(fit, fit.curves, around(10.0, 128)) == mixture_of(fit.curves[..1])
  expect merger(fit, fit.curves, around(10.0, 127) + [20.0]) is none
}

test "a challenger doesn't merge two small humps, however little that would cost" {
  fit = mixture_of([bell(10.0, 1.0, 900.0), bell(50.0, 1.0, 50.0), bell(56.0, 1.0, 50.0)])
  recent = around(10.0, 240) + around(50.0, 5) + around(56.0, 5)
  expect shapes(challenger_for(fit, recent)).map(((center, _)) => center) == [10.0, 50.0, 56.0]
}

test "a common hump that is close to another is spared until it has missed 8 readings" {
  (idle, is_spared) = each((15, true), (16, false))
  fit = mixture_of([bell(10.0, 1.0, 500.0), Curve { ..bell(13.0, 1.0, 500.0), idle }])
  latest = around(13.0, 56) + around(10.0, 72)
  expect (merger(fit, fit.curves, latest) is none) == is_spared
}

test "no merger starts that could drop a hump before it has paused for 500 readings" {
  (weight, idle, is_spared) =
    each((500.0, 475, true), (500.0, 476, false), (62.5, 307, true), (62.5, 308, false))

  fit = mixture_of([bell(10.0, 1.0, 1000.0 - weight), Curve { ..bell(50.0, 1.0, weight), idle }])
  expect (merger(fit, fit.curves, around(10.0, 128)) is none) == is_spared
}

test "a challenger neither drops an overdue hump nor makes it faint, until 500 readings have gone" {
  (idle, weights): (Int, List<F64>) = each((499, [128.0, 256.0]), (500, [256.0]))
  fit = mixture_of([bell(10.0, 1.0, 500.0), Curve { ..bell(50.0, 1.0, 500.0), idle }])
  trial = challenger_for(fit, around(10.0, 256), each(2, 5))
  expect trial.mixture.curves.map(curve => curve.weight).sorted() == weights
}

test "a newcomer to two neighbors is tried against controls that keep both of them" {
  (count, is_alone) = each((5, false), (6, true), (96, true))
  recent = around(10.0, 80) + around(14.0, 80) + around(60.0, count)
  trials = challengers(neighbors(), neighbors().curves, recent, 5)
  expect (trials.size == 1) == is_alone
  expect shapes(trials[0]) == [(10.0, 1.0), (14.0, 1.0), (60.0, 1.0)]
  expect trials[0].is_on_probation() == (count < 16)
  for control in trials[0].controls {
    expect control.mixture.curves.map(curve => curve.center.round()) == [10.0, 14.0]
  }
}

test "a refit doesn't stretch a hump over five wild readings, but it does over six" {
  (count, is_sharp) = each((1, true), (5, true), (6, false))
  fit = mixture_of([bell(10.0, 1.0, 980.0), bell(50.0, 2.0, 20.0)])
  trial = challenger_for(fit, around(10.0, 240) + around(50.0, 5) + around(70.0, count), 2)
  expect (shapes(trial) == [(10.0, 1.0), (50.0, 2.0)]) == is_sharp
}

test "each of two common neighbors has to pay its way, but not if they're far apart" {
  (center, owed): (F64, List<(F64, F64)>) = each((14.0, [(10.0, 0.0), (14.0, 0.0)]), (16.0, []))
  recent = around(10.0, 128) + around(center, 128)
  trial = challenger_for(mixture_of([Curve.around(recent, Scale(1.0))]), recent)
  expect trial.mixture.size() == 2 and debts(trial) == owed
}

test "a newcomer is tried beside small humps in their known shapes, which owe a reading at most" {
  fit = mixture_of([bell(10.0, 1.0, 940.0), bell(50.0, 3.0, 40.0), bell(90.0, 4.0, 20.0)])
  recent = around(10.0, 128) + around(52.0, 5) + around(93.0, 3) + around(300.0, 112)
  [trial] = challengers(fit, fit.curves, recent, 5) else panic("there is one")
  expect shapes(trial) == [(10.0, 1.0), (50.0, 3.0), (90.0, 4.0), (300.0, 1.0)]
  expect debts(trial) == [(50.0, 3.0)]
}

test "a curve isn't moved until it has missed three of its own readings, or 2,000 in all" {
  (weight, idle, size) = each((5.0, 599, 3), (5.0, 600, 2), (1.0, 2000, 3), (1.0, 2001, 2))
  fit = mixture_of([bell(10.0, 1.0, 1000.0 - weight), Curve { ..bell(-500.0, 1.0, weight), idle }])
  expect challenger_for(fit, around(10.0, 248) + around(300.0, 8)).mixture.size() == size
}

test "a close pair of curves needs twice its charge, if it's within ten floors of zero" {
  (center, gap, size) = each((2.0, 0.75, 1), (2.5, 0.75, 2), (2.0, 0.8, 2))
  recent = tightly_around(center, 128) + tightly_around(center + gap, 128)
  fit = long_tailed([Curve.around(recent, Scale(1.0, is_logarithmic: true))])
  expect challenger_for(fit, recent).mixture.size() == size
}

test "only a long-tailed fit is parted" {
  is_logarithmic = each(false, true)
  fit = Mixture([bell(9.0, 0.25, 960.0), bell(14.0, 1.0, 40.0)], Scale(0.25, is_logarithmic))
  recent = tightly_around(9.0, 240) + tightly_around(13.2, 4) + tightly_around(14.8, 4)
  expect challengers(fit, fit.curves, recent, 5).any(trial => trial.mixture.size() == 3)
    == is_logarithmic
}

test "a full fit is only regrouped if that does better than chance could explain" {
  (lowest, highest, widest) = each((80, 80, 20.0), (100, 60, 20.0), (140, 20, 40.0))
  fit = mixture_of([bell(20.0, 10.0, 667.0), bell(50.0, 1.0, 333.0)])
  recent = around(10.0, lowest) + around(30.0, 96) + around(50.0, highest)
  wide = challenger_for(fit, recent, 2).mixture.curves.max_by(curve => curve.spread)
  expect (wide else panic("there are curves")).center.is_near(widest, 7.0)
}

test "a scarce curve isn't drawn off to stand in for a small one that is dropped" {
  fit = mixture_of([bell(10.0, 1.0, 947.0), bell(30.0, 1.0, 3.0), bell(60.0, 1.0, 50.0)])
  expect challenger_for(fit, around(10.0, 244) + around(60.0, 12)).mixture.size() == 3
}

test "a widening comes before a homecoming, and that before an arrival" {
  fit = mixture_of([bell(10.0, 1.0, 940.0), bell(50.0, 1.0, 30.0), bell(209.0, 9.0, 30.0)])
  home = bell(200.0, 1.0, 30.0)
  recent = around(10.0, 240) + [50.0, 47.0, 53.0, 53.0] + around(200.0, 4) + around(900.0, 3)
  known = fit.curves[..2] + [home]
  trials = challengers(fit, known, recent, 5, [none, none, home])
  expect trials[0].style == :widening
  expect trials[1..3].map(trial => trial.mixture.curves[0].center) == [200.0, 900.0]
}
