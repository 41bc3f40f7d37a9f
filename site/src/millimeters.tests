test "decimals that a float would get wrong are read exactly" {
  expect read_length("1.005") == 1_005
  expect read_length("8.2") == 8_200
  expect read_length("9999.999") == 9_999_999
}

test "a length can be typed in the ways that people type one" {
  expect read_length(each("0.5", ".5", " 0.500 ", "0,5", "0,500", "0.50000")) == 500
  expect read_length("12.") == 12_000
}

test "a fraction of a micron is refused and not rounded" {
  expect read_length("0.0125") fails Mistake.too_fine
}

test "other mistakes are told apart" {
  expect read_length(" ") fails Mistake.blank
  expect read_length(each("abc", ".", "1.2.3", "12 5", "NaN", "inf")) fails Mistake.not_a_number
  expect read_length("1,250") fails Mistake.unclear_comma
  expect read_length(each("-0.01", "−0.01", "+0.01")) fails Mistake.signed
  expect read_length("10000.001") fails Mistake.too_long
  expect read_gap("-5000.001") fails Mistake.gap_too_wide
}

test "a length is written with three decimals" {
  expect entry(50) == "0.050"
  expect mm(-7) == "−0.007"
  expect mm(1_250_000) == "1250.000"
}

test "what's written reads back the same" (length: Length, gap: Gap) {
  expect read_length(entry(length)) == length
  expect read_gap(entry(gap)) == gap and read_gap(mm(gap)) == gap
}

test "a length is read to the micron, however it's spelled" (length: Length) {
  (whole, fraction) = (length / 1_000, (length % 1_000).zero_pad(3))
  expect read_length("{whole}.{fraction}".without_trailing_zeros()) == length
  expect read_length(" 0{whole},{fraction}0 ") == length
  expect read_length("{length}e-3") == length
  expect read_length("{whole}.{fraction}1") fails Mistake.too_fine
}
