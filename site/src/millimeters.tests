test "a length is written with three decimals" {
  expect entry(50) == "0.050"
  expect mm(-7) == "−0.007"
  expect mm(1_250_000) == "1250.000"
}
