test "learning readings one by one gives their mean and standard deviation" {
  readings = [2.0, 4.0, 4.0, 4.0, 5.0, 5.0, 7.0, 9.0]
  expect Curve.around(readings, Scale(0.1)) == Curve { center: 5.0, spread: 2.0, weight: 8.0 }

  var curve = Curve.around(readings[..2], Scale(0.1))
  for reading in readings[2..] { curve = curve.after(reading, 1.0, 1.0, Scale(0.1)) }
  expect curve.center.is_near(5.0, 1e-12) and curve.spread.is_near(2.0, 1e-12)
  expect curve.weight == 8.0
}

test "a repeated value is the exact center, with the floor as its spread" {
  expect Curve.around([0.1; 7], Scale(1e-50)) == Curve { center: 0.1, spread: 1e-50, weight: 7.0 }
}

test "a wild reading pulls no harder than one that is five spreads away" {
  curve = Curve { center: 10.0, spread: 2.0, weight: 100.0 }
  expect curve.after(1e100, 1.0, 1.0, Scale(0.1)) == curve.after(20.0, 1.0, 1.0, Scale(0.1))
  expect curve.after(-1e100, 1.0, 1.0, Scale(0.1)) == curve.after(0.0, 1.0, 1.0, Scale(0.1))
}

test "a curve that gets no readings fades to the weight of one, and keeps its shape" {
  var curve = Curve { center: 10.0, spread: 2.0, weight: 100.0 }
  for _ in 0..100 { curve = curve.after(50.0, 0.0, 0.9, Scale(0.1)) }
  expect curve == Curve { center: 10.0, spread: 2.0, weight: 1.0, idle: 100 }
}

test "a curve spans a reading that is exactly that many spreads away, and no farther" {
  curve = Curve { center: 10.0, spread: 2.0, weight: 1.0 }
  (reading, is_spanned) = each((16.0, true), (4.0, true), (16.1, false), (3.9, false))
  expect curve.spans(reading, spreads: 3.0) == is_spanned
}

test "a curve reaches five spreads, and touches one whose center either of them reaches" {
  wide = Curve { center: 10.0, spread: 2.0, weight: 1.0 }
  (center, is_reached) = each((20.0, true), (0.0, true), (20.1, false), (-0.1, false))
  narrow = Curve { center, spread: 0.1, weight: 1.0 }
  expect wide.reaches(center) == is_reached
  expect wide.touches(narrow) == is_reached and narrow.touches(wide) == is_reached
}

test "a reading is a curve's own if it's over nine times as likely to be that one's" {
  // At their shared center, the wide curve is as high as each of the others if it weighs 4.
  (weight, is_expected) = each((71.0, false), (73.0, true))
  narrow = Curve { center: 0.0, spread: 1.0, weight: 1.0 }
  curves = [narrow, Curve { center: 0.0, spread: 4.0, weight }, narrow]
  expect is_own(curves, 1, 0.0) == is_expected
  expect is_own(curves, 1, 6.0) and not is_own(curves, 0, 6.0)
}

test "standard scores agree with Python's statistics.NormalDist" {
  (fraction, score) = each(
    (1e-300, -37.047096299361),
    (1e-9, -5.997807015008),
    (1e-4, -3.719016485456),
    (0.01, -2.326347874041),
    (0.3, -0.524400512708),
    (0.4999999, -2.50663e-07),
    (0.75, 0.674489750196),
    (0.95, 1.644853626951),
    (0.975, 1.95996398454),
    (0.999999999, 5.997807019602),
    (0.9999999999999999, 8.209536151601),
  )

  expect standard_score(fraction).is_near(score, 1e-11)
}

test "the standard score is zero at a half, and is found for the smallest float" {
  expect standard_score(0.5) == 0.0 and standard_score(5e-324).is_near(-38.47, 0.02)
}

test "a held curve learns as if it had a weight of 12, but its own weight still counts" {
  (weight, center) = each((2.0, 1.0 / 12.0), (19.0, 1.0 / 20.0))
  curve = Curve { center: 0.0, spread: 1.0, weight, hold: :shape }.after(1.0, 1.0, 1.0, Scale(0.01))
  expect curve.center == center and curve.weight == weight + 1.0 and curve.hold == :shape
}
