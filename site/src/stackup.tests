import ./examples
import ./samples
import ./sheet { Measure }

test "the first example is the fixture that the other tests use" {
  expect read(examples.fixture)?.parts() == samples.fixture()
}

test "the examples have different verdicts" {
  verdicts = examples.all.filter_map(sheet => read(sheet)?.answer().verdict)
  expect verdicts == [:likely, :unreliable, :guaranteed]
}

test "one field that can't be read leaves no answer" (measure: Measure) {
  var sheet = examples.fixture
  text = each("", "x", "-1")
  sheet.change_row(3, row => row.enter(measure, text))
  expect read(sheet) is none
}

test "a sheet with no rows has no answer" {
  expect read(Sheet { smallest_gap: "0", largest_gap: "1" }) is none
}
