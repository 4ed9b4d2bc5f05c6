// Streams that begin with a few slow readings, which never come again.

import humps { Fitter }

// Four fast readings and then a slow one, over and over.
fn steady(at: Int) -> F64 {
  slow = [65.0, 90.0, 115.0, 87.0, 105.0, 82.0, 98.0, 75.0, 93.0]
  if at % 5 == 4 { slow[at / 5 % slow.size] } else { fast(at - at / 5) }
}

fn fast(at: Int) -> F64 {
  readings = [9.0, 12.0, 13.0, 10.0, 12.0, 14.0, 11.0, 12.0, 15.0, 11.0, 13.0]
  readings[at % readings.size]
}

fn expect_steady_answer(fitter: Fitter) {
  expect fitter.humps().size == 2 and fitter.boundaries().size == 1
  low = fitter.humps()[0]
  high = fitter.humps()[1]
  expect low.center.is_near(12.0, 0.3) and high.center.is_near(90.0, 2.0)
  expect low.spread.is_near(1.65, 0.3) and high.spread.is_near(14.3, 2.0)
  expect low.share.is_near(0.8, 0.02) and high.share.is_near(0.2, 0.02)
  expect fitter.boundaries()[0].at.is_near(21.1, 1.0)
  expect fitter.likeliest(24.0) == high.id
}

test "a cold start leaves only the steady stream's two humps" {
  (before, slow): (Int, List<F64>) = each(
    (0, [3000.0, 800.0, 400.0]),
    (0, [900.0, 500.0, 300.0, 200.0, 150.0]),
    (100, [3000.0, 800.0, 400.0]),
  )

  var fitter = Fitter.new(1.0)
  for at in 0..before { fitter.add(steady(at)) }
  for reading in slow { fitter.add(reading) }
  for count in 1..=10_000 {
    fitter.add(steady(before + count - 1))
    if count >= 1000 { expect fitter.humps().size == 2 }
    if count == 2000 { expect_steady_answer(fitter) }
  }
}

test "a cold start leaves one kind of reading as one hump" {
  var fitter = Fitter.new(1.0)
  for reading in [3000.0, 800.0, 400.0] { fitter.add(reading) }
  for count in 1..=10_000 {
    fitter.add(fast(count - 1))
    if count >= 1000 { expect fitter.humps().size == 1 }
    if count == 2000 {
      hump = fitter.humps()[0]
      expect hump.center.is_near(12.0, 0.3) and hump.spread.is_near(1.65, 0.3)
      expect fitter.boundaries() == []
    }
  }
}

test "a slow kind that keeps coming is found, even if it's the first reading" {
  var fitter = Fitter.new(1.0)
  for count in 1..=2000 {
    fitter.add(if count % 10 == 1 { 3000.0 } else { steady(count - 1) })
    if count >= 400 { expect fitter.humps().size == 3 }
  }

  last = fitter.humps()[2]
  expect last.center.is_near(3000.0, 1.0) and last.spread.is_near(1.0, 1e-9)
  expect last.share.is_near(0.1, 0.02)
}

test "with no slow readings, the steady stream's humps are found within 200 readings" {
  var fitter = Fitter.new(1.0)
  for count in 1..=2000 {
    fitter.add(steady(count - 1))
    if count >= 200 { expect fitter.humps().size == 2 }
  }

  expect_steady_answer(fitter)
}
