import ./samples { closing, fixture, opening }

// The fixture's worst case is 50 to 230, and its likely spread is 98.17 to 181.83.
fn verdict_for(low: Gap, high: Gap) -> Verdict { verdict(fixture(), Required { low, high }) }

test "a worst case that just touches the limits is guaranteed" {
  expect verdict_for(50, 230) == :guaranteed
}

test "one micron less on either side is only likely" {
  expect verdict_for(51, 230) == :likely
  expect verdict_for(50, 229) == :likely
}

test "the likely spread has to be inside both limits" {
  expect verdict_for(98, 182) == :likely
  expect verdict_for(99, 182) == :unreliable
  expect verdict_for(98, 181) == :unreliable
}

test "a fit is impossible only if no build reaches the limits" {
  expect verdict_for(230, 300) == :unreliable
  expect verdict_for(231, 300) == :impossible
  expect verdict_for(-20, 50) == :unreliable
  expect verdict_for(-20, 49) == :impossible
}

test "a press fit is asked for with negative limits" {
  parts = [opening(6_000, 12, 0), closing(6_019, 8, 0)]
  expect verdict(parts, Required { low: -27, high: -7 }) == :guaranteed
}

test "a reversed chain has the same answer" (parts: Chain, required: Required) {
  expect answer(parts.reversed(), required) == answer(parts, required)
}
