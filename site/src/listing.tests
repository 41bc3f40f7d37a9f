import ./sheet { Sheet }

fn labels(titles: List<Text>) -> List<Text> {
  entries = List.filled_by(titles.size, id => Entry { id, sheet: Sheet { title: titles[id] } })
  lines(entries).map(it => it.label)
}

test "titles that differ only in what can't be seen are one name" {
  alike =
    each("Genou  é", "Genou\u{a0}é", "Genou é\u{a0}", "Ge\u{ad}nou é\u{200b}", "Genou e\u{301}")
  expect labels(["Genou é", alike, "Genou é"]) == ["Genou é", "{alike} (2)", "Genou é (3)"]
}

test "titles that can be told apart get no number" {
  titles: List<Text> = ["Genou é", "genou é", "Genou e", "Genoué"]
  expect labels(titles) == titles
}

test "a number is skipped if it's another's own name, wherever that stands" {
  expect labels(["Jig (2)", "Jig", "Jig", "Jig (2)", "Jig", "Jig  (4)"])
    == ["Jig (2)", "Jig", "Jig (3)", "Jig (2) (2)", "Jig (5)", "Jig  (4)"]
}

test "thousands of stack-ups can share a name" {
  expect labels(List.filled(5_000, "")).last() == "Untitled stack-up (5000)"
}
