import /tests/helpers/curves { around, bell, mixture_of }

test "a hump is tried wider if three readings that are nearest to it lie far out on both sides" {
  (others, spreads): (List<F64>, List<F64>) = each(
    ([40.0, 60.0, 60.0], [10.0]),
    ([40.0, 60.0], []),
    ([60.0, 60.0, 60.0], []),
    ([40.0, 60.0, 90.0], []),
    ([25.0, 60.0, 60.0], []),
    ([47.5, 52.5, 52.5], []),
  )

  fit = mixture_of([bell(10.0, 1.0, 970.0), bell(50.0, 1.0, 30.0)])
  trials = widenings(fit, fit.curves, around(10.0, 240) + around(50.0, 2) + others)
  expect trials.map(trial => trial.mixture)
    == spreads.map(spread => mixture_of([fit.curves[0], bell(50.0, spread, 30.0)]))
}
