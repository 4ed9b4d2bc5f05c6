fn bell(center: F64, spread: F64 = 1.0) -> Curve { Curve { center, spread, weight: 10.0 } }

test "identifiers follow the curves and not their positions" {
  var roster = Roster.new()
  roster.hand_over([bell(10.0)], [bell(-50.0), bell(10.5)])
  expect roster.ids == [2, 1]
  roster.hand_over([bell(-50.0), bell(10.5)], [bell(10.0), bell(-51.0)])
  expect roster.ids == [1, 2]
}

test "a curve somewhere new doesn't get a retired identifier" {
  var roster = Roster.new()
  roster.hand_over([bell(10.0)], [bell(10.0), bell(50.0)])
  roster.hand_over([bell(10.0), bell(50.0)], [bell(10.0), bell(90.0)])
  expect roster.ids == [1, 3]
}

test "a newcomer doesn't take the identifier of the curve that it stretched" {
  var roster = Roster.new()
  stretched = [bell(80.0, 40.0)]
  roster.remember([bell(10.0)])
  roster.remember(stretched)
  if each(false, true) { roster.hand_over(stretched, stretched) }
  roster.hand_over(stretched, [bell(100.0, 10.0), bell(10.0)])
  expect roster.ids == [2, 1]
}

test "a curve that has drifted to where its neighbor was keeps its own identifier" {
  var roster = Roster.new()
  start = [bell(0.0), bell(6.0)]
  roster.hand_over([bell(0.0)], start)
  roster.remember(start)
  roster.remember(start)
  roster.hand_over([bell(4.0), bell(10.0)], [bell(5.5), bell(11.5)])
  expect roster.ids == [1, 2]
}

test "a curve's past follows it to a new position" {
  var roster = Roster.new()
  roster.hand_over([bell(10.0)], [bell(10.0), bell(90.0)])
  roster.remember([bell(11.0), bell(91.0)])
  roster.remember([bell(12.0), bell(92.0)])
  successors = [bell(500.0), bell(93.0), bell(13.0)]
  roster.hand_over([bell(13.0), bell(93.0)], successors)
  expect roster.ids == [3, 2, 1]
  expect roster.known(successors) == [bell(500.0), bell(91.0), bell(11.0)]
  roster.remember(successors)
  expect roster.known(successors) == [bell(500.0), bell(92.0), bell(12.0)]
}

test "a hump gets its identifier back from a curve that a newcomer has drawn far away" {
  var roster = Roster.new()
  start = [bell(10.0), bell(30.0)]
  roster.hand_over([bell(10.0)], start)
  roster.remember(start)
  roster.remember(start)
  roster.hand_over([bell(10.0), bell(400.0, 20.0)], [bell(400.0, 5.0), bell(10.0), bell(22.0, 2.0)])
  expect roster.ids == [3, 1, 2]
}
