import /tests/helpers/curves {
  around, bell, debts, long_tailed, mixture_of, shapes, tightly_around,
}

test "a curve is parted, on probation, if its own readings are two clear groups of three or more" {
  (others, is_parted) = each(
    (tightly_around(12.0, 3), true),
    (tightly_around(12.0, 2), false),
    (tightly_around(7.0, 5), false),
  )

  // The wide curve covers the common one, whose readings aren't its own.
  fit = long_tailed([bell(9.0, 0.25, 960.0), bell(9.0, 3.0, 40.0)])
  recent = tightly_around(9.0, 240) + tightly_around(6.5, 5) + others
  expect parting(fit, 0, [], recent) is none
  expect parting(fit, 1, [], recent).map(trial => debts(trial).map(((center, _)) => center))
    == if is_parted { [6.0, 12.0] } else { none }
}

test "the lowest of a curve's groups is peeled off, if it has six readings and a clear gap" {
  (count, gap, is_peeled) = each((6, 17.0, true), (5, 17.0, false), (6, 16.0, false))
  others = List.filled_by(7, at => around(gap + 10.0 * F64(at), 16)).flat_map(group => group)
  recent = [-2.0, 2.0] + around(0.0, count - 2) + others
  fit = mixture_of([Curve.around(recent, Scale(1.0))])
  expect peeling(fit, [], recent).map(trial => shapes(trial)[0].0)
    == if is_peeled { 0.0 } else { none }
}
