import ./scale { Scale }
import /tests/helpers/curves { around }

test "merging two curves keeps their weight, mean and variance" {
  low = around(10.0, 48)
  high = around(0.0, 16).map(offset => 20.0 + 3.0 * offset)
  both = Curve.around(low + high, Scale(1.0))
  curve = merged(Curve.around(low, Scale(1.0)), Curve.around(high, Scale(1.0)))
  expect curve.center.is_near(both.center, 1e-12) and curve.spread.is_near(both.spread, 1e-12)
  expect curve.weight == 64.0
}
