import random
import ./scale { Scale }
import /tests/helpers/curves { bell }

fn crossings_of(curves: [Curve]) -> List<Crossing> { crossings(Mixture(curves, Scale(0.001))) }

test "twin curves give way halfway between them" {
  found = crossings_of([bell(10.0, 1.0, 5.0), bell(0.0, 1.0, 5.0)])
  expect found == [Crossing { at: 5.0, below: 1, above: 0 }]
}

test "a narrow curve inside a wide one has a crossing on each side" {
  [left, right] = crossings_of([bell(0.0, 1.0, 5.0), bell(0.0, 2.0, 5.0)]) else panic("two")
  expect right.at.is_near((8.0 * 2.0.ln() / 3.0).sqrt(), 1e-12)
    and left.at.is_near(-right.at, 1e-12)
  expect (left.below, left.above, right.below, right.above) == (1, 0, 0, 1)
}

test "there is no crossing if one curve is always likeliest" {
  expect crossings_of([bell(0.0, 1.0, 5.0)]) == []
  expect crossings_of([bell(0.0, 1.0, 5.0), bell(0.0, 1.0, 5.0)]) == []
  expect crossings_of([bell(0.0, 2.0, 100.0), bell(0.5, 1.0, 1.0)]) == []
}

test "a curve that is narrower than the step between floats has a crossing on each side" {
  center = each(1.0, 1.1, 1.0.nextafter(2.0))
  curves = [bell(0.0, 1.0, 5.0), bell(center, 1e-50, 5.0)]
  expect crossings(Mixture(curves, Scale(1e-50))) == [
    Crossing { at: center.nextafter(0.0), below: 0, above: 1 },
    Crossing { at: center.nextafter(2.0), below: 1, above: 0 },
  ]
}

test "a curve that is enormously far away doesn't hide the crossing between two others" {
  found = crossings_of([bell(0.0, 1.0, 5.0), bell(20.0, 1.0, 5.0), bell(1e19, 1.0, 5.0)])
  expect found
    == [Crossing { at: 10.0, below: 0, above: 1 }, Crossing { at: 5e18, below: 1, above: 2 }]
}

test "the crossings agree with a scan of the textbook densities" {
  var rng = random.new(each(0..200))
  curves = List.filled_by(rng.between(2, 5), _ => {
    bell(20.0 * rng.float(), 0.2 + 3.0 * rng.float(), 1.0 + 99.0 * rng.float())
  })

  found = crossings_of(curves)
  low = curves.map(c => c.center - 3.0 * c.spread).min() else panic("there are curves")
  high = curves.map(c => c.center + 3.0 * c.spread).max() else panic("there are curves")
  for step in 1..500 {
    x = low + (high - low) * F64(step) / 500.0
    likeliest = curves.find_max_by(c => {
      (c.weight / c.spread).ln() - ((x - c.center) / c.spread).powi(2) / 2.0
    })

    if found.last_where(crossing => crossing.at < x) is some(last) {
      expect last.above == likeliest
    }

    if found.first_where(crossing => crossing.at > x) is some(next) {
      expect next.below == likeliest
    }

    if found.is_empty() {
      expect likeliest == Mixture(curves, Scale(0.001)).likeliest(low)
    }
  }
}

test "crossings are given out to three spreads beyond the outermost curves" {
  // These tie on each side at `at`, which is measured in the wider curve's spreads.
  (at, count) = each((2.99, 2), (3.01, 0))
  narrow = bell(0.0, 0.5, 0.5 * (1.5 * at * at).exp())
  expect crossings_of([narrow, bell(0.0, 1.0, 1.0)]).size == count
}
