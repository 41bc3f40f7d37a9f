fn ranked(widths: [Int]) -> List<Text> {
  bands = List.filled_by(widths.size, id => Band { id, width: widths[id] })
  rank(bands).map(it => "{it.place}. #{it.band.id} {it.worst_share} {it.likely_share}")
}

test "a wide band counts for more in the likely spread than in the worst case" {
  expect ranked([30, 40]) == ["1. #1 57.1 64.0", "2. #0 42.9 36.0"]
}

test "equal bands share a place, and the next place is skipped" {
  expect ranked([10, 20, 20, 0])
    == ["1. #1 40.0 44.4", "1. #2 40.0 44.4", "3. #0 20.0 11.1", "4. #3 0.0 0.0"]
}

test "parts with no tolerance contribute nothing" {
  expect ranked([0, 0]) == ["1. #0 0.0 0.0", "1. #1 0.0 0.0"]
  expect ranked([]) == []
}

test "the widest bands that can be entered don't overflow" {
  expect ranked(List.filled(chain.most_parts, 2 * longest))[0] == "1. #0 1.9 1.9"
}

test "a share is rounded to the nearest tenth, and a half goes up" {
  // 1 in 16 is 6.25%, and 1 in 226 is 0.44%.
  expect ranked([1, 15]) == ["1. #1 93.8 99.6", "2. #0 6.3 0.4"]
}
