import ./examples
import ./samples { closing }

test "a proposal that can't really be made comes with a caution" {
  expect cautions(closing(100, 5, 5), closing(100, 0, 99)) == []
  expect cautions(closing(100, 5, 5), closing(100, 0, 0))[0].contains("no tolerance at all")
  expect cautions(closing(100, 5, 5), closing(100, 0, 101))[0].contains("below zero")
}

test "only a solid part is said to stop at zero" {
  expect cautions(closing(100, 5, each(5, 100)), closing(100, 0, 100))
    == ["Its lower limit stops at zero."]
  expect cautions(closing(100, 5, 101), closing(100, 0, 100)) == []
}

test "a band that only shifts is as wide as before" {
  expect band_change(closing(100, 5, 5), closing(100, 0, 10)) == "A band of 10 µm, as wide as now."
}

test "a proposal that's written into the sheet gives the answer that was shown" (
  low: u8,
  room: u8,
  basis: Basis,
) {
  var sheet = examples.fixture
  sheet.enter_gap(:smallest, mm(low))
  sheet.enter_gap(:largest, mm(Int(low) + room))
  before = stackup.read(sheet) else panic("the sheet is complete")
  for dimension in before.dimensions {
    :proposed(found) = solve(before, dimension, basis) else continue
    expect stackup.read(sheet.with_part(dimension.id, found.first.part))?.answer()
      == found.first.answer
    expect basis.accepts(found.first.answer.verdict)
    equal = found.equal else continue
    after = stackup.read(sheet.with_part(dimension.id, equal.part))
    expect after?.answer() == equal.answer
    expect equal.answer.verdict == found.first.answer.verdict and equal.part != found.first.part
  }
}
