import ./scale { Scale }
import /tests/helpers/curves { bell }

// The hold that a curve gets beside a common one at 0, given the rest of the recent readings.
fn hold_on(curve: Curve, others: [F64]) -> Hold {
  recent = List.filled_by(256 - others.size, at => F64(at % 2 * 2 - 1)) + others
  held =
    with_holds(Mixture([bell(0.0, weight: 1000.0 - curve.weight), curve], Scale(0.001)), recent)
  expect held.curves[0].hold == :free
  held.curves[1].hold
}

test "a curve is held if it has fewer than 16 of the recent readings" {
  (count, hold): (Int, Hold) = each((0, :shape), (15, :shape), (16, :free))
  readings = List.filled_by(count, at => F64(19 + at % 2 * 2))
  expect hold_on(Curve { ..bell(20.0, weight: 30.0), hold: each(Hold.all) }, readings) == hold
}

test "a chance cluster or a wild reading doesn't free a curve, but three clear readings do" {
  (readings, hold): (List<F64>, Hold) = each(
    ([20.4, 20.5, 20.6], :shape),
    ([3000.0], :shape),
    ([3000.0, 3001.0], :shape),
    ([3000.0, 3001.0, 3002.0], :free),
  )

  expect hold_on(bell(20.0, weight: 10.0), readings) == hold
}

test "a curve isn't held if it has never rested on four readings, or is close to another" {
  (curve, hold): (Curve, Hold) = each(
    (bell(20.0, weight: 4.0), :shape),
    (bell(20.0, weight: 3.9), :free),
    (Curve { ..bell(20.0, weight: 1.0), hold: :shape }, :shape),
    (bell(-2.5, 0.1, 10.0), :free),
  )

  expect hold_on(curve, []) == hold
}

test "a curve's weight is held too, from when it has missed 8 readings until 500 have gone" {
  (idle, hold): (Int, Hold) =
    each((63, :shape), (64, :shape_and_weight), (499, :shape_and_weight), (500, :shape))

  expect hold_on(Curve { ..bell(20.0, weight: 125.0), idle }, []) == hold
}
