import ./samples { closing, fixture, opening }

test "bands of 30 and 40 microns spread over 50, about the middle of the worst case" {
  parts = [opening(10_000, 30, 0), closing(9_900, 0, 40)]
  expect worst_case(parts) == Limits { low: 100, high: 170 }
  expect likely_range(parts) == Limits { low: 110, high: 160 }
}

test "a spread that isn't whole is rounded outward" {
  // The squares add up to 7000, whose root is 83.67. So the spread is from 98.17 to 181.83.
  expect likely_range(fixture()) == Limits { low: 98, high: 182 }
}

test "it's rounded outward below zero too" {
  // The spread is from -11.707 to -10.293.
  expect likely_range([opening(0, 0, 1), closing(10, 1, 0)]) == Limits { low: -12, high: -10 }
}

test "a single part's likely spread is its own band" (part: Part) {
  expect likely_range([part]) == worst_case([part])
}

test "the shares outside match the tables of the normal distribution" {
  curve = bell([opening(1_000, 30, 30)])
  expect curve.share_outside(Limits { low: 970, high: 1_030 }).is_near(0.0026998, 0.0000001)
  expect curve.share_outside(Limits { low: 990, high: 2_000 }).is_near(0.1586553, 0.0000001)
  expect curve.share_outside(Limits { low: 0, high: 980 }).is_near(0.9772499, 0.0000001)
}

test "parts with no tolerance all fit or all miss" {
  curve = bell([opening(1_000, 0, 0)])
  expect curve.share_outside(Limits { low: 1_000, high: 1_000 }) == 0.0
  expect curve.share_outside(Limits { low: 1_001, high: 1_002 }) == 1.0
}
