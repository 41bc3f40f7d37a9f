import ./chain { Length }
import ./millimeters { entry, mm }
import ./samples { closing, opening }

test "either form is read in either order, with any spaces around the slash" {
  typed = each(
    "11.966/11.984",
    "11.984 / 11.966",
    "11.966 /11.984",
    "11,9660/11,9840",
    "12 -0.016/-0.034",
    "12 −0.034/−0.016",
    " 12  -,016 / −34e-3 ",
    "11.97 +0.014/-0.004",
  )
  expect read_limits(typed) == Limits { low: 11_966, high: 11_984 }
}

test "a deviation of zero may have a sign or none" {
  typed = each("12 +0.018/0", "12 +0.018/-0", "12 +0/+0.018", "12 0.000/+0.018")
  expect read_limits(typed) == Limits { low: 12_000, high: 12_018 }
  expect read_limits("12 0/0") == Limits { low: 12_000, high: 12_000 }
}

test "one of two limits has to be written with decimals" {
  expect read_limits(each("3.0/8", "3/8,0")) == Limits { low: 3_000, high: 8_000 }
  expect read_limits(each("3/8", "3 / 8", "3./8.", "0/0", "3e-3/8e-3")) fails Mistake.fraction
}

test "other mistakes are told apart" {
  expect read_limits(each("11.966/", "/11.984", "/", "12 +0.018/", "12")) fails Mistake.not_limits
  expect read_limits(each("11.966/11.975/11.984", "11.966//11.984")) fails Mistake.not_limits
  expect read_limits(
    each("12-0.016/-0.034", "12 - 0.016/0", "12 0/- 0.016", "12 +-1/0")
  ) fails Mistake.not_limits
  expect read_limits(each("12 +1 +2/0", "12.0/12 +1", "12 ±0.1/0")) fails Mistake.not_limits
  expect read_limits(each("1 1/2", "12 0.016/0.034", "12 +0.016/0.034")) fails Mistake.needs_sign
  expect read_limits(each("-0.010/0.010", "0.010/+0.020", "−0/0.1")) fails Mistake.signed_limit
  expect read_limits(each("-12 +0.018/0", "+12 +0.018/0")) fails Mistake.signed_size
  expect read_limits(
    each("11,966/11,984", "11.966/11,984", "12 +1,250/0")
  ) fails Mistake.unclear_comma
  expect read_limits(each("11.9665/11.984", "12 +0.0005/0")) fails Mistake.too_fine
  expect read_limits(
    each("1.0/10000.001", "10000.001 -1/-2", "9000 -10000.001/+9000")
  ) fails Mistake.too_long
}

test "the middle has to be from zero to 10 m, to half a micron" {
  expect read_limits(each("0 -0.004/-0.010", "0 0/-0.001")) fails Mistake.middle_negative
  expect read_limits(each("10000 +0.020/0", "10000 +0.001/0")) fails Mistake.middle_too_long
  expect centered(read_limits("0 +10000/-10000"), :opens) == opening(0, longest, longest)
  expect centered(read_limits("10000 +10000/-10000"), :opens) == opening(longest, longest, longest)
}

test "a part is centered, and an odd micron goes to over" {
  expect centered(read_limits("11.966/11.984"), :closes) == closing(11_975, 9, 9)
  expect centered(read_limits("12 +0.025/0"), :opens) == opening(12_012, 13, 12)
  expect centered(read_limits("0 +0.002/-0.001"), :opens) == opening(0, 2, 1)
}

test "any two limits come back from the part" (first: Length, second: Length) {
  typed = "{entry(first)}/{entry(second)}"
  expect read_length(typed) fails Mistake.not_a_number
  part = centered(read_limits(typed), :opens)
  expect (part.tightest(), part.loosest()) == (min(first, second), max(first, second))
  expect part.over - part.under == (first + second) % 2
}

type Deviation = Int where -longest <= it <= longest

fn signed(microns: Int) -> Text {
  if microns > 0 { "+{mm(microns)}" } else { mm(microns) }
}

test "any size and deviations come back from the part, unless their middle is out of range" (
  size: Length,
  first: Deviation,
  second: Deviation,
) {
  typed = "{entry(size)} {signed(first)}/{signed(second)}"
  expect read_length(typed) fails Mistake.not_a_number
  middle = F64(size) + F64(first + second) / 2.0
  if middle < 0.0 {
    expect read_limits(typed) fails Mistake.middle_negative
  } else if middle > 10_000_000.0 {
    expect read_limits(typed) fails Mistake.middle_too_long
  } else {
    part = centered(read_limits(typed), :opens)
    expect F64(part.size) == middle.floor()
    expect (part.over + part.size, part.size - part.under)
      == (size + max(first, second), size + min(first, second))
  }
}
