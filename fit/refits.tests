import /tests/helpers/curves { around, bell, mixture_of }

test "a curve isn't moved to a place that another one covers" {
  fit = mixture_of([bell(10.0, 1.0, 980.0), Curve { ..bell(-500.0, 1.0, 20.0), idle: 256 }])
  expect moves(fit, around(10.0, 256)) == []
}
