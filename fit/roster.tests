fn bell(center: F64, spread: F64 = 1.0) -> Curve { Curve { center, spread, weight: 10.0 } }

test "identifiers follow the curves and not their positions" {
  var roster = Roster.new()
  roster.hand_over([bell(10.0)], [bell(-50.0), bell(10.5)])
  expect roster.ids == [2, 1]
  roster.hand_over([bell(-50.0), bell(10.5)], [bell(10.0), bell(-51.0)])
  expect roster.ids == [1, 2]
}

test "a curve somewhere new doesn't get a retired identifier" {
  var roster = Roster.new()
  roster.hand_over([bell(10.0)], [bell(10.0), bell(50.0)])
  roster.hand_over([bell(10.0), bell(50.0)], [bell(10.0), bell(90.0)])
  expect roster.ids == [1, 3]
}

test "a newcomer doesn't take the identifier of the curve that it stretched" {
  var roster = Roster.new()
  stretched = [bell(80.0, 40.0)]
  roster.remember([bell(10.0)])
  roster.remember(stretched)
  if each(false, true) { roster.hand_over(stretched, stretched) }
  roster.hand_over(stretched, [bell(100.0, 10.0), bell(10.0)])
  expect roster.ids == [2, 1]
}

test "a curve that has drifted to where its neighbor was keeps its own identifier" {
  var roster = Roster.new()
  start = [bell(0.0), bell(6.0)]
  roster.hand_over([bell(0.0)], start)
  roster.remember(start)
  roster.remember(start)
  roster.hand_over([bell(4.0), bell(10.0)], [bell(5.5), bell(11.5)])
  expect roster.ids == [1, 2]
}
