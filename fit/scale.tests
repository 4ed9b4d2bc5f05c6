test "a curve that has strayed off a logarithmic scale is listed at the nearest reading" {
  scale = Scale(each(1e-50, 1.0, 1e100), is_logarithmic: true)
  expect scale.listed_center(-1e3) == 0.0 and scale.listed_center(1e3) == 1e100
  expect scale.least_spread(-1e3) == scale.least_spread(0.0)
}

test "a spread that would overflow is listed as the largest float" {
  scale = Scale(1.0, is_logarithmic: true)
  expect scale.listed_spread(200.0, 600.0) == F64.max_value()
  expect scale.reading_beside(200.0, 1e4) == 1e100 and scale.reading_beside(200.0, -1e4) == 0.0
}
