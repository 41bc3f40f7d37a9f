import ./chain { Length }
import ./millimeters { entry, mm }
import ./number_fields { Mistake, read_limits, read_size, read_tolerance }
import ./samples { closing, opening }

test "the middle has to be from zero to 10 m, to half a micron" {
  expect read_limits(each("0 -0.004/-0.010", "0 0/-0.001")) fails Mistake.middle_negative
  expect read_limits(each("10000 +0.020/0", "10000 +0.001/0")) fails Mistake.middle_too_long
  expect centered(read_limits("0 +10000/-10000"), :opens) == opening(0, longest, longest)
  expect centered(read_limits("10000 +10000/-10000"), :opens) == opening(longest, longest, longest)
}

test "a part is centered, and an odd micron goes to over" {
  expect centered(read_limits("11.966/11.984"), :closes) == closing(11_975, 9, 9)
  expect centered(read_limits("12 +0.025/0"), :opens) == opening(12_012, 13, 12)
  expect centered(read_limits("0 +0.002/-0.001"), :opens) == opening(0, 2, 1)
}

test "any two limits come back from the part" (first: Length, second: Length) {
  typed = "{entry(first)}/{entry(second)}"
  expect read_size(typed) fails Mistake.unused_limits
  expect read_tolerance(typed) fails Mistake.not_a_number
  part = centered(read_limits(typed), :opens)
  expect (part.tightest(), part.loosest()) == (min(first, second), max(first, second))
  expect part.over - part.under == (first + second) % 2
}

type Deviation = Int where -longest <= it <= longest

fn signed(microns: Int) -> Text {
  if microns > 0 { "+{mm(microns)}" } else { mm(microns) }
}

test "any size and deviations come back from the part, unless their middle is out of range" (
  size: Length,
  first: Deviation,
  second: Deviation,
) {
  typed = "{entry(size)} {signed(first)}/{signed(second)}"
  expect read_tolerance(typed) fails Mistake.not_a_number
  middle = F64(size) + F64(first + second) / 2.0
  if middle < 0.0 {
    expect read_limits(typed) fails Mistake.middle_negative
    expect read_size(typed) fails Mistake.middle_negative
  } else if middle > 10_000_000.0 {
    expect read_limits(typed) fails Mistake.middle_too_long
    expect read_size(typed) fails Mistake.middle_too_long
  } else {
    expect read_size(typed) fails Mistake.unused_limits
    part = centered(read_limits(typed), :opens)
    expect F64(part.size) == middle.floor()
    expect (part.over + part.size, part.size - part.under)
      == (size + max(first, second), size + min(first, second))
  }
}
