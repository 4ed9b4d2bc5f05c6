import /tests/helpers/curves { around, bell, mixture_of, neighbors }

test "nothing has arrived if the readings are too few or too close, or the humps have moved" {
  recent = each(
    around(10.0, 80) + around(14.0, 80) + around(60.0, 2),
    around(10.0, 80) + around(14.0, 80) + List.filled(40, 18.5),
    around(13.0, 80) + around(17.0, 80) + around(60.0, 40),
    around(9.0, 200) + around(60.0, 40),
    around(10.0, 15) + around(14.0, 16) + around(60.0, 200),
  )

  expect arrival(neighbors(), neighbors().curves, [], recent) is none
}

test "humps that aren't neighbors leave a newcomer to the other trials" {
  // The wide one reaches the narrow one, but no curve could cover both.
  (center, spread) = each((16.0, 1.0), (50.0, 8.5))
  fit = mixture_of([bell(10.0, 1.0, 500.0), bell(center, spread, 500.0)])
  recent = around(10.0, 80) + around(center, 80) + around(200.0, 40)
  expect arrival(fit, fit.curves, [], recent) is none
}
