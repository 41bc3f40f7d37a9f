const whole_width = Scale { start: 0.0, length: 100.0 }

test "the bell peaks at its mean, and is 61% as high one deviation away" {
  outline =
    area_under(Bell { mean: 40.0, deviation: 10.0 }, Limits { low: 30, high: 50 }, whole_width)
  expect outline[..2] == [Point { x: 30.0, y: 100.0 }, Point { x: 30.0, y: 39.35 }]
  expect outline.min_by(point => point.y.ordered_bits()) == Point { x: 40.0, y: 0.0 }
  expect outline.last() == Point { x: 50.0, y: 100.0 }
}

test "there's no area far from the bell, or under one that has no width" {
  limits = Limits { low: 0, high: 100 }
  expect area_under(Bell { mean: 500.0, deviation: 10.0 }, limits, whole_width) == []
  expect area_under(Bell { mean: 50.0, deviation: 0.0 }, limits, whole_width) == []
}
