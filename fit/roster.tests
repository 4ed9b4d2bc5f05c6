import /tests/helpers/curves { bell }

test "identifiers follow the curves and not their positions" {
  var roster = Roster.new()
  roster.hand_over([bell(10.0)], [bell(-50.0), bell(10.5)])
  expect roster.ids() == [2, 1]
  roster.hand_over([bell(-50.0), bell(10.5)], [bell(10.0), bell(-51.0)])
  expect roster.ids() == [1, 2]
}

test "a curve somewhere new doesn't get a retired identifier" {
  var roster = Roster.new()
  roster.hand_over([bell(10.0)], [bell(10.0), bell(50.0)])
  roster.hand_over([bell(10.0), bell(50.0)], [bell(10.0), bell(90.0)])
  expect roster.ids() == [1, 3]
}

test "a newcomer doesn't take the identifier of the curve that it stretched" {
  var roster = Roster.new()
  stretched = [bell(80.0, 40.0)]
  roster.remember([bell(10.0)], [])
  roster.remember(stretched, [])
  if each(false, true) { roster.hand_over(stretched, stretched) }
  roster.hand_over(stretched, [bell(100.0, 10.0), bell(10.0)])
  expect roster.ids() == [2, 1]
}

test "a curve that has drifted to where its neighbor was keeps its own identifier" {
  var roster = Roster.new()
  start = [bell(0.0), bell(6.0)]
  roster.hand_over([bell(0.0)], start)
  roster.remember(start, [])
  roster.remember(start, [])
  roster.hand_over([bell(4.0), bell(10.0)], [bell(5.5), bell(11.5)])
  expect roster.ids() == [1, 2]
}

test "a curve's past follows it to a new position" {
  var roster = Roster.new()
  roster.hand_over([bell(10.0)], [bell(10.0), bell(90.0)])
  roster.remember([bell(11.0), bell(91.0)], [])
  roster.remember([bell(12.0), bell(92.0)], [])
  successors = [bell(500.0), bell(93.0), bell(13.0)]
  roster.hand_over([bell(13.0), bell(93.0)], successors)
  expect roster.ids() == [3, 2, 1]
  expect roster.known(successors) == [bell(500.0), bell(91.0), bell(11.0)]
  roster.remember(successors, [])
  expect roster.known(successors) == [bell(500.0), bell(92.0), bell(12.0)]
}

test "the first hump is known as it is now, until it has been remembered twice" {
  (times, center) = each((0, 10.0), (1, 10.0), (2, 1.0), (3, 2.0))
  var roster = Roster.new()
  for time in 1..=times { roster.remember([bell(F64(time))], []) }
  expect roster.known([bell(10.0)]) == [bell(center)]

  // A successor then starts its own past.
  roster.hand_over([bell(10.0)], [bell(11.0)])
  expect roster.known([bell(12.0)]) == [bell(if times < 2 { 11.0 } else { center })]
}

test "a hump gets its identifier back from a curve that a newcomer has drawn far away" {
  var roster = Roster.new()
  start = [bell(10.0), bell(30.0)]
  roster.hand_over([bell(10.0)], start)
  roster.remember(start, [])
  roster.remember(start, [])
  roster.hand_over([bell(10.0), bell(400.0, 20.0)], [bell(400.0, 5.0), bell(10.0), bell(22.0, 2.0)])
  expect roster.ids() == [3, 1, 2]
}

fn common(center: F64, spread: F64 = 1.0) -> Curve { bell(center, spread, 190.0) }

// A roster that has long known a common hump at 0, and one at 20 with 5% of the readings.
fn settled(small: Curve = bell(20.0)) -> Roster {
  var roster = Roster.new()
  roster.hand_over([common(0.0)], [common(0.0), small])
  for _ in 0..2 { roster.remember([common(0.0), small], []) }
  roster
}

// Where the roster knows the second hump to be, after it has been shown the same a few times.
fn place_after(take roster: Roster, curves: [Curve], readings: [F64], times: Int = 3) -> F64 {
  for _ in 0..times { roster.remember(curves, readings) }
  roster.known(curves)[1].center
}

test "a small hump gets its identifier back, however long a newcomer has had its curve" {
  var roster = settled()
  shared = [common(0.0), each(bell(24.0, 3.0), common(26.0), common(-500.0, 20.0))]
  for _ in 0..100 { roster.remember(shared, [20.0] + List.filled(255, 0.0)) }

  // A refit puts the curves in another order.
  roster.hand_over(shared, shared.reversed())
  roster.remember(shared.reversed(), [20.0])
  roster.hand_over(shared.reversed(), shared + [bell(20.0)])
  expect roster.ids() == [1, 3, 2]
}

test "a curve leaves its home by getting 1.6 times as wide, or by moving four spreads" {
  (curve, place) =
    each((bell(21.0, 1.6), 21.0), (bell(21.0, 1.7), 20.0), (bell(24.0), 24.0), (bell(24.1), 20.0))

  expect place_after(settled(), [common(0.0), curve], [20.0]) == place
}

test "a home is given up once it has missed 20 readings" {
  (absence, place) = each((400, 20.0), (401, 90.0))
  var roster = settled()
  moved = [common(0.0), bell(90.0)]
  roster.remember(moved, [22.0] + List.filled(200, 22.1))
  roster.remember(moved, List.filled(absence - 200, 90.0))
  expect roster.known(moved)[1].center == place
}

test "a neighbor's readings don't keep a home, even if they're within two of its spreads" {
  (reading, place) = each((0.0, 90.0), (6.0, 20.0))
  moved = [common(0.0), bell(90.0, 15.0)]
  expect place_after(settled(bell(20.0, 15.0)), moved, List.filled(256, reading)) == place
}

test "a home is given up when its curve is back, but not for a stretched memory of it" {
  var roster = settled()
  for _ in 0..3 { roster.remember([common(0.0), bell(50.0, 30.0)], [20.0]) }
  back = [common(0.0), bell(20.5)]
  expect place_after(roster, back, [20.0], 1) == 20.0
  expect place_after(roster, back, [20.0], 2) == 20.5
}

test "a home is given up to a hump that drifts in, but not to one that is only stretched" {
  (neighbor, place) = each((common(16.0), 40.0), (common(14.0), 20.0), (common(16.0, 9.0), 20.0))
  expect place_after(settled(), [neighbor, bell(40.0)], [20.0]) == place
}

test "only a hump with at most an eighth of the readings has a home" {
  (weight, place) = each((27.0, 20.0), (28.0, 90.0))
  roster = settled(Curve { ..bell(20.0), weight })
  expect place_after(roster, [common(0.0), bell(90.0)], [20.0]) == place
}

test "a small hump is left behind as soon as its curve is stretched, and a common one never" {
  expect settled().left_behind([common(0.0), bell(21.0)]) == [none, none]
  expect settled().left_behind([common(0.0, 9.0), bell(24.0, 3.0)]) == [none, bell(20.0)]
}

// A roster whose second hump was at 20, and has since been refitted as a far narrower curve.
fn narrowed(curves: [Curve], was: Curve = bell(20.0)) -> Roster {
  var roster = settled(was)
  for _ in 0..3 { roster.remember(curves, [20.0]) }
  roster
}

test "a curve that is narrow by chance passes its identifier on as far as it used to reach" {
  (was_weight, weight, center, id) = each(
    (10.0, 7.9, 25.0, 2),
    (10.0, 7.9, 25.1, 3),
    (10.0, 8.0, 22.0, 3),
    (5.0, 4.9, 22.0, 2),
    (5.0, 5.0, 22.0, 3),
  )

  current = [common(0.0), Curve { center: 19.0, spread: 0.1, weight }]
  var roster = narrowed(current, Curve { ..bell(20.0), weight: was_weight })

  // A refit puts the curves in another order.
  roster.hand_over(current, current.reversed())
  roster.hand_over(current.reversed(), [common(0.0), bell(center, 0.1)])
  expect roster.ids() == [1, id]
}

test "a successor that touches a curve comes before one that only touches it at its surest" {
  current = [common(0.0), Curve { center: 19.0, spread: 0.1, weight: 3.0 }]
  var roster = narrowed(current)
  roster.hand_over(current, [common(0.0), bell(19.6, 0.1), bell(6000.0, 2000.0)])
  expect roster.ids() == [1, 3, 2]
}

test "a dropped hump's identifier goes to a much younger one in the same place" {
  (seniority, age, center, id) =
    each((1000, 4999, 20.0, 1), (999, 4999, 20.0, 2), (1000, 5000, 20.0, 2), (1000, 4999, 20.1, 2))

  (wide, narrow) = (bell(0.0, 10.0), bell(center))
  var roster = Roster.new()
  roster.remember([wide], List.filled(seniority, 0.0))
  roster.hand_over([wide], [narrow, wide])
  roster.remember([narrow, wide], List.filled(age, 0.0))
  expect roster.ids() == [2, 1]
  roster.hand_over([narrow, wide], [narrow])
  expect roster.ids() == [id]
}
