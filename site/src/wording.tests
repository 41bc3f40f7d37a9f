test "an estimate has two figures, and never rounds to none or all" {
  expect estimate(0.0) == "Under 1 in a million"
  expect estimate(0.0000012) == "About 1 in 830,000"
  expect estimate(0.0026998) == "About 1 in 370"
  expect estimate(0.0999) == "About 1 in 10"
  expect estimate(0.1586) == "About 16%"
  expect estimate(1.0) == "Over 99%"
}

test "a margin is the nearer side's, and a miss names each side that's out" {
  limits = Limits { low: 10, high: 100 }
  expect margin(Limits { low: 15, high: 97 }, limits) == "3 µm to spare"
  expect margin(limits, limits) == "0 µm to spare"
  expect margin(Limits { low: 9, high: 100 }, limits) == "1 µm too tight"
  expect margin(Limits { low: -5, high: 1_200 }, limits) == "15 µm too tight or 1,100 µm too loose"
}
