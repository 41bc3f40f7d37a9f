import random
import extra/sortable/moves { Place }
import ./examples
import ./samples { knee }

test "a new row takes the first free letter, and goes at the end" {
  var sheet = examples.fixture
  sheet.remove_row(2)
  expect sheet.add_row() == 2
  expect sheet.add_row() == 6
  expect sheet.rows.map(row => letter(row.id)).join("") == "ABDEFCG"
}

test "a full sheet takes no more rows" {
  var sheet = Sheet {}
  for id in 0..most_parts { expect sheet.add_row() == id }
  expect sheet.add_row() is none
  expect sheet.rows[most_parts - 1].title() == "Dimension AZ"
}

test "a part that's put in a row reads back the same" (part: Part) {
  var row = Row { id: 0 }
  row.set_part(part)
  expect row.part() == part
}

test "the largest gap may equal the smallest, but not be less" {
  var sheet = Sheet { smallest_gap: "0.1", largest_gap: "0.100" }
  expect sheet.required() == Required { low: 100, high: 100 }
  expect sheet.gap_mistake(:largest) is none
  sheet.enter_gap(:largest, "0.099")
  expect sheet.required() is none
  expect sheet.gap_mistake(:largest) == :below_smallest
}

test "a sheet that has a letter twice can't be loaded" {
  expect json.try_decode<Sheet>(`{"rows": [{"id": 1}, {"id": 2}]}`) is not none
  expect json.try_decode<Sheet>(`{"rows": [{"id": 1}, {"id": 1}]}`) is none
}

test "tidying spells out each number, and leaves each mistake and name as it was typed" {
  first = Row { id: 4, name: " 1.5 ", direction: :opens, size: " 12,5", over: "1e-2", under: "+.1" }
  second = Row { id: 1, size: "1,250", over: "0.0005", under: "" }
  sheet = Sheet { title: "2", rows: [first, second], smallest_gap: "−,5", largest_gap: "5001" }
  expect sheet.tidied() == Sheet {
    ..sheet,
    rows: [Row { ..first, size: "12.500", over: "0.010" }, second],
    smallest_gap: "-0.500",
  }
}

test "the finest tolerance starts at 0.005, in an older sheet too, and is tidied like any other" {
  expect Sheet {}.finest() == 5 and json.try_decode<Sheet>(`{"title": "Jig"}`)?.finest() == 5
  expect Sheet { finest_tolerance: " ,01" }.tidied().finest_tolerance == "0.010"
}

test "a finest tolerance that's a mistake is left as it was typed" {
  (typed, mistake) = each(
    ("0", Mistake.zero),
    ("", Mistake.blank),
    ("0.0005", Mistake.too_fine),
    ("-0.005", Mistake.signed_finest),
    ("10000.001", Mistake.too_long),
  )
  sheet = Sheet { finest_tolerance: typed }
  expect sheet.finest() is none and sheet.finest_mistake() == mistake and sheet.tidied() == sheet
}

test "limits in a size withhold its part, outlast tidying, and replace over and under when used" {
  typed = Row { id: 7, name: " Bore", direction: :opens, size: " 12/12.018", under: "x" }
  sheet = Sheet { ..knee, rows: [knee.rows[4], typed, Row { id: 0, size: "1.0/2.0" }] }
  expect typed.mistake(:size) == :unused_limits and typed.length(:size) is none
  expect sheet.tidied() == sheet
  used = Row { ..typed, size: "12.009", over: "0.009", under: "0.009" }
  expect sheet.with_limits_used(7) == Sheet { ..sheet, rows: [sheet.rows[0], used, sheet.rows[2]] }
}

test "there's nothing to use in a plain size, a mistake, another field or a missing row" {
  row = Row { id: 0, size: each("12", "", "3/8", "12.0/"), over: "0.01/0.02", under: "1 +1/0" }
  sheet = Sheet { rows: [row] }
  expect row.part_from_limits() is none and sheet.with_limits_used(each(0, 1)) == sheet
}

test "signed deviations in over or under get the advice that points to the size" {
  row = Row { id: 0, size: "12", over: "-0.016/-0.034", under: " +0.018/0" }
  expect row.mistake(:over) == :signed_tolerance and row.mistake(:under) == :signed_tolerance
}

type Position = Int where 0 <= it < 6

test "a moved row lands where it's dropped, and the rest keep their order" (
  drags: List<(Position, Position)>,
) {
  var sheet = examples.fixture
  var model: List<Row> = copy sheet.rows
  for (from, to) in drags {
    move = moves.plan([sheet.rows.map(row => row.id)], model[from].id, Place { list: 0, index: to })
    sheet = sheet.moved(move else panic("the row is there"))
    model.insert(to, model.remove(from))
    expect sheet == Sheet { ..examples.fixture, rows: model }
  }
}

// All that each of the number fields makes of a text.
fn readings(text: Str) -> List<(Int?, Mistake?, Part?)> {
  row = Row { id: 0, size: text, over: text, under: text }
  sheet = Sheet { smallest_gap: text, largest_gap: text, finest_tolerance: text }
  var found: List<(Int?, Mistake?, Part?)> = [(sheet.finest(), sheet.finest_mistake(), none)]
  for end in End.all { found.push((sheet.gap(end), sheet.gap_mistake(end), none)) }
  for measure in Measure.all {
    found.push((row.length(measure), row.mistake(measure), row.part_from_limits()))
  }

  found
}

// The text as a catalog might print it, with any of its spaces and minuses in another form.
fn typeset(text: Str, edit dice: random.Rng) -> Text {
  var printed = ""
  for c in text.chars {
    forms: List<Text> = match c {
      ' ' => [" ", "\u{a0}", "\u{2009}", "\u{202f}"]
      '-' => ["-", "\u{2013}"]
      else => ["{c}"]
    }

    printed.add(forms[dice.below(forms.size)])
  }

  printed
}

test "every field gives a typeset text the answer or advice of its plain spelling" (seed: u32) {
  pieces = ["", " ", "  ", "-", "+", "/", " / ", "0", "12", "0.016", "1,250", "12,5", "34e-3"]
  var dice = random.new(seed)
  var texts: List<Text> = [" 12  -0.016 / -34e-3 ", "11.966 / 11.984", " 3 / 8. ", "0 -1/-2"]
  for size in 1..=8 {
    texts.push(List.filled_by(size, _ => pieces[dice.below(pieces.size)]).join(""))
  }

  for plain in texts {
    expect readings(typeset(plain, edit dice)) == readings(plain)
  }
}
