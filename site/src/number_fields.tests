// Size, Over and Under read a plain length alike. Each test that calls this runs for both readers.
fn read_length(typed: Str) -> Length {
  if each(true, false) { read_size(typed) } else { read_tolerance(typed) }
}

test "decimals that a float would get wrong are read exactly" {
  expect read_length("1.005") == 1_005
  expect read_length("8.2") == 8_200
  expect read_length("9999.999") == 9_999_999
}

test "a length can be typed in the ways that people type one" {
  expect read_length(each("0.5", ".5", " 0.500 ", "0,5", "0,500", "0.50000")) == 500
  expect read_length("12.") == 12_000
}

test "a fraction of a micron is refused and not rounded" {
  expect read_length("0.0125") fails Mistake.too_fine
}

test "other mistakes are told apart" {
  expect read_length(" ") fails Mistake.blank
  expect read_length(each("abc", ".", "1.2.3", "12 5", "NaN", "inf")) fails Mistake.not_a_number
  expect read_length("1,250") fails Mistake.unclear_comma
  expect read_length("10000.001") fails Mistake.too_long
  expect read_gap("-5000.001") fails Mistake.gap_too_wide
}

test "a sign gets the advice of its own field" {
  typed = each("-0.01", "−0.01", "+0.01")
  expect read_size(typed) fails Mistake.signed_size
  expect read_tolerance(typed) fails Mistake.signed_tolerance
  expect read_finest(typed) fails Mistake.signed_finest
}

test "a comma is judged before a real minus is respelled" {
  expect read_tolerance("1,e−3") == 1
  expect read_tolerance(each("1,e-3", "1,e–3", "1,−")) fails Mistake.unclear_comma
}

test "what's written reads back the same" (length: Length, gap: Gap) {
  expect read_length(entry(length)) == length
  expect read_gap(entry(gap)) == gap and read_gap(mm(gap)) == gap
}

test "a length is read to the micron, however it's spelled" (length: Length) {
  (whole, fraction) = (length / 1_000, (length % 1_000).zero_pad(3))
  expect read_length("{whole}.{fraction}".without_trailing_zeros()) == length
  expect read_length(" 0{whole},{fraction}0 ") == length
  expect read_length("{length}e-3") == length
  expect read_length("{whole}.{fraction}1") fails Mistake.too_fine
}

test "either form of limits is read in either order, with any spaces around the slash" {
  typed = each(
    "11.966/11.984",
    "11.984 / 11.966",
    "11.966 /11.984",
    "11,9660/11,9840",
    "12 -0.016/-0.034",
    "12 −0.034/−0.016",
    " 12  -,016 / −34e-3 ",
    "11.97 +0.014/-0.004",
  )
  expect read_limits(typed) == Limits { low: 11_966, high: 11_984 }
}

test "a deviation of zero may have a sign or none" {
  typed = each("12 +0.018/0", "12 +0.018/-0", "12 +0/+0.018", "12 0.000/+0.018")
  expect read_limits(typed) == Limits { low: 12_000, high: 12_018 }
  expect read_limits("12 0/0") == Limits { low: 12_000, high: 12_000 }
}

test "one of two limits has to be written with decimals" {
  expect read_limits(each("3.0/8", "3/8,0")) == Limits { low: 3_000, high: 8_000 }
  expect read_limits(each("3/8", "3 / 8", "3./8.", "0/0", "3e-3/8e-3")) fails Mistake.fraction
}

test "other mistakes in limits are told apart" {
  expect read_limits(each("11.966/", "/11.984", "/", "12 +0.018/", "12")) fails Mistake.not_limits
  expect read_limits(each("11.966/11.975/11.984", "11.966//11.984")) fails Mistake.not_limits
  expect read_limits(
    each("12-0.016/-0.034", "12 - 0.016/0", "12 0/- 0.016", "12 +-1/0")
  ) fails Mistake.not_limits
  expect read_limits(each("12 +1 +2/0", "12.0/12 +1", "12 ±0.1/0")) fails Mistake.not_limits
  expect read_limits(each("1 1/2", "12 0.016/0.034", "12 +0.016/0.034")) fails Mistake.needs_sign
  expect read_limits(each("-0.010/0.010", "0.010/+0.020", "−0/0.1")) fails Mistake.signed_limit
  expect read_limits(each("-12 +0.018/0", "+12 +0.018/0")) fails Mistake.signed_size
  expect read_limits(
    each("11,966/11,984", "11.966/11,984", "12 +1,250/0")
  ) fails Mistake.unclear_comma
  expect read_limits(each("11.9665/11.984", "12 +0.0005/0")) fails Mistake.too_fine
  expect read_limits(
    each("1.0/10000.001", "10000.001 -1/-2", "9000 -10000.001/+9000")
  ) fails Mistake.too_long
}
