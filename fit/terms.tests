import /tests/helpers/curves { around, bell }

test "the strays are the five readings farthest from the median, on either side" {
  readings = [900.0, 11.0, -70.0, 10.0, 40.0, 9.0, 50.0, 12.0, -30.0, 25.0, 8.0]
  expect without_strays(readings, []).sorted() == [8.0, 9.0, 10.0, 11.0, 12.0, 25.0]
}

test "a rare hump's readings aren't strays" {
  kept = without_strays(around(10.0, 32) + [500.0, 501.0, 90.0], [bell(500.0, 5.0, 10.0)])
  expect kept.has(500.0) and kept.has(501.0) and not kept.has(90.0)
}

test "a hump is only spared probation if its share is under 1 in 32" {
  expect rare_curves([bell(0.0, 1.0, 937.0), bell(9.0, 1.0, 32.0), bell(20.0, 1.0, 31.0)])
    == [bell(20.0, 1.0, 31.0)]
}
