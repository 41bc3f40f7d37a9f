import ./samples { closing, fixture, opening }

test "unequal tolerances count on the side where they act" {
  // The smallest bore is 19.998 and the largest pin 19.907. The other way, 20.030 and 19.889.
  parts = [opening(20_000, 30, 2), closing(19_900, 7, 11)]
  expect nominal_gap(parts) == 100
  expect worst_case(parts) == Limits { low: 91, high: 141 }
}

test "five parts in a pocket" {
  expect nominal_gap(fixture()) == 100
  expect worst_case(fixture()) == Limits { low: 50, high: 230 }
}

test "parts that overlap give a negative gap" {
  expect worst_case([opening(5_000, 0, 0), closing(5_010, 5, 0)]) == Limits { low: -15, high: -10 }
}

test "no parts leave no gap" { expect worst_case([]) == Limits { low: 0, high: 0 } }
