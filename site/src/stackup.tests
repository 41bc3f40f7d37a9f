import ./examples
import ./samples
import ./sheet { Measure, Row }

test "the first example is the fixture that the other tests use" {
  expect read(examples.fixture)?.parts() == samples.fixture()
}

test "the examples have different verdicts" {
  verdicts = examples.all.filter_map(sheet => read(sheet)?.answer().verdict)
  expect verdicts == [:likely, :unreliable, :guaranteed]
}

test "one field that can't be read leaves no answer" (measure: Measure) {
  var sheet = examples.fixture
  text = each("", "x", "-1")
  sheet.change_row(3, row => row.enter(measure, text))
  expect read(sheet) is none
}

test "a sheet with no rows has no answer" {
  expect read(Sheet { smallest_gap: "0", largest_gap: "1" }) is none
}

test "a dimension is found by its id, and not by where it stands or what it measures" {
  twin = Row { id: 7, size: "2", over: "0.01", under: "0" }
  rows = [twin, Row { ..twin, id: 0, size: "3" }, Row { ..twin, id: 1 }]
  stackup = read(Sheet { rows, smallest_gap: "0", largest_gap: "1" }) else panic("it's complete")
  expect stackup.parts_except(0).map(it => it.size) == [2_000, 2_000]
  expect stackup.parts_except(1).map(it => it.size) == [2_000, 3_000]
  expect stackup.dimension(1)?.title == "Dimension B" and stackup.dimension(2) is none
  expect stackup.ranking().map(it => it.band.id) == [0, 1, 7]
}
