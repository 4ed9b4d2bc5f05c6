fn starting_at(centers: [F64], spread: F64) -> Mixture {
  Mixture(centers.map(center => Curve { center, spread, weight: 1.0 }), Scale(0.001))
}

// Twenty readings whose mean is 10 and whose standard deviation is 1.
fn near_ten() -> List<F64> {
  List.filled_by(20, i => if i % 2 == 0 { 9.0 } else { 11.0 })
}

test "two groups of readings each get a curve" {
  readings = near_ten() + [97.0, 103.0, 97.0, 103.0]
  [low, high] = refine(starting_at([30.0, 60.0], 20.0), readings).curves else panic("two curves")
  expect low.center.is_near(10.0, 1e-6) and low.spread.is_near(1.0, 1e-6)
  expect high.center.is_near(100.0, 1e-6) and high.spread.is_near(3.0, 1e-6)
  expect low.weight.is_near(20.0, 1e-6) and high.weight.is_near(4.0, 1e-6)
}

test "a curve with one reading moves to it without shrinking" {
  fitted = refine(starting_at([10.0, 99.0], 2.0), near_ten() + [100.0])
  expect fitted.curves[1] == Curve { center: 100.0, spread: 2.0, weight: 1.0 }
}

test "a curve with no readings keeps its shape" {
  fitted = refine(starting_at([10.0, 99.0], 2.0), near_ten())
  expect fitted.curves[1] == Curve { center: 99.0, spread: 2.0, weight: 1.0 }
}

test "a curve shrinks onto a repeated value as far as the floor" {
  fitted = refine(starting_at([10.0, 99.0], 2.0), near_ten() + [100.0; 5])
  expect fitted.curves[1] == Curve { center: 100.0, spread: 0.001, weight: 5.0 }
}

test "a curve that an enormous reading stretched comes back to the readings that are left" {
  far = each(1e19, 1e40, 1e99)
  start = Mixture([Curve { center: far, spread: 3.0 * far, weight: 1.0 }], Scale(0.001))
  fitted = refine(start, near_ten()).curves[0]
  expect fitted.center.is_near(10.0, 1e-6) and fitted.spread.is_near(1.0, 1e-6)
}

test "a wild reading pulls on a refit no harder than on the fit" {
  start = starting_at([10.0], 1.0)
  expect pass(start, near_ten() + [1e100]) == pass(start, near_ten() + [15.0])
}

test "a curve comes to readings that are all out of its reach, however far away it starts" {
  start =
    Mixture([Curve { center: each(0.0, -1e100, 1e100), spread: 1e-50, weight: 1.0 }], Scale(1e-50))
  fitted = refine(start, near_ten()).curves[0]
  expect fitted.center.is_near(10.0, 1e-6) and fitted.spread.is_near(1.0, 1e-6)
}

test "a held curve keeps its shape, and its weight counts its readings" {
  held = Curve { center: 99.0, spread: 2.0, weight: 30.0, hold: :shape }
  start = Mixture(starting_at([10.0], 2.0).curves + [held], Scale(0.001))
  (count, weight) = each((0, 1.0), (5, 5.0))
  expect refine(start, near_ten() + List.filled(count, 100.0)).curves[1] == Curve { ..held, weight }
}
