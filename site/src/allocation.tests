import random
import ./chain { Direction, most_parts }
import ./millimeters { entry }
import ./samples { knee, odd_bands, shimmed }
import ./sheet { Id, Row, Sheet }
import ./stackup { read }
import ./wording { callout }

fn stackup_of(sheet: Sheet) -> Stackup { read(sheet) else panic("the sheet is complete") }

fn outcome(sheet: Sheet, basis: Basis, adjusted: Id? = none) -> Outcome {
  stackup = stackup_of(sheet)
  dimension = if adjusted is some(id) { stackup.dimension(id) } else { largest_shared(stackup) }
  finest = sheet.finest() else panic("it can be read")
  allocate(stackup, dimension else panic("a part is shared"), finest, basis)
}

// The percentage, and what each shared part is offered.
fn offer(sheet: Sheet, basis: Basis, adjusted: Id? = none) -> Text {
  :offered(found) = outcome(sheet, basis, adjusted: adjusted) else return "none"
  var callouts = List<Text>()
  for at, now in stackup_of(sheet).dimensions {
    if now.is_shared() { callouts.push(callout(found.parts[at])) }
  }

  "{found.percent}%: {callouts.join(", ")}"
}

test "the knee fixture can only be guaranteed with a finer tolerance" {
  expect outcome(knee, :worst_case) == :refused(3)
  expect offer(knee, :statistical)
    == "151%: 61.991 ±0.075, 12.700 ±0.037, 9.525 ±0.037, 5.600 ±0.030"
  expect offer(Sheet { ..knee, finest_tolerance: "0.003" }, :worst_case, adjusted: 5)
    == "13%: 62.050 ±0.006, 12.700 ±0.003, 9.525 ±0.003, 5.660 ±0.003"
}

test "with its pocket fixed, no finer tolerance would guarantee the knee fixture" {
  var sheet = copy knee
  sheet.change_row(0, row => row.is_fixed = true)
  expect outcome(sheet, :worst_case) == :refused(none)
  expect offer(sheet, :statistical) == "207%: 12.760 ±0.051, 9.525 ±0.051, 5.600 ±0.041"
}

test "a thin part's lower limit stops the loosening" (basis: Basis) {
  expect offer(shimmed(shim: "0.010"), basis) == "219%: 20.000 ±0.043, 19.900 ±0.032, 0.010 ±0.010"
}

test "an offset isn't shared, and loosening stops at 1000%" (basis: Basis) {
  sheet = shimmed(shim: "0.000", tolerance: "0.010")
  expect offer(sheet, :worst_case) == "404%: 20.050 ±0.080, 19.900 ±0.060"
  expect offer(sheet, :statistical) == "599%: 20.049 ±0.119, 19.900 ±0.089"
  expect offer(Sheet { ..sheet, smallest_gap: "-1", largest_gap: "1" }, basis)
    == "1000%: 20.000 ±0.200, 19.900 ±0.150"
}

test "the adjusted part brings the gap in, but not by being shorter than nothing" (basis: Basis) {
  sheet = shimmed(block: "20.010")
  expect offer(sheet, :worst_case) == "379%: 20.000 ±0.075, 19.801 ±0.056, 0.050 ±0.018"
  expect outcome(sheet, basis, adjusted: 2) == :refused(none)
}

test "half of an odd band is only rounded at the end" {
  expect offer(odd_bands, :worst_case) == "69%: 10.032 ±0.005, 10.000 ±0.013"
  expect offer(odd_bands, :statistical) == "133%: 10.032 ±0.009, 10.000 ±0.026"
}

fn alike(id: Id, size: Str, over: Str = "0.01", direction: Direction = :closes) -> Row {
  Row { id, direction, size, over, under: "0.01" }
}

test "the largest size is adjusted, and among equals Z comes before AA" {
  rows = [
    alike(26, "7", over: "2"), alike(25, "7"), alike(1, "6.999", over: "5"),
    Row { ..alike(0, "9"), is_fixed: true }, Row { ..alike(2, "8"), under: "8.001" },
  ]
  expect largest_shared(stackup_of(Sheet { ..knee, rows }))?.id == 25
  expect largest_shared(stackup_of(Sheet { ..knee, rows: rows[3..] })) is none
}

test "a middle that's over 10 m is only allowed in the adjusted part, which comes down" {
  rows = [alike(0, "10000", over: "0.03", direction: :opens), alike(1, "9999.9")]
  sheet = Sheet { rows, smallest_gap: "0", largest_gap: "0.3" }
  expect offer(sheet, :worst_case) == "339%: 10000.000 ±0.067, 9999.900 ±0.033"
  expect outcome(sheet, :worst_case, adjusted: 1) == :refused(none)
}

test "the longest chain of the widest bands is shared exactly" {
  rows = List.filled_by(most_parts, id => {
    direction: Direction = if id % 2 == 0 { :opens } else { :closes }
    Row { id, direction, size: "10000", over: "0", under: "10000" }
  })

  // 52 bands of 2 × 96.153 mm are the most that go into 10 m, and 1% of 5 m is 50 mm.
  sheet = Sheet { rows, smallest_gap: "-5000", largest_gap: "5000" }
  expect offer(sheet, :worst_case) == "1%: {List.filled(most_parts, "5000.000 ±50.000").join(", ")}"
  expect outcome(Sheet { ..sheet, finest_tolerance: "10000" }, :worst_case) == :refused(96_153)
}

// A slow model, from the rules' own words. It tries every percentage and every size, and asks the
// page's verdict about each. The random chains are so short that no size over this would fit.
const largest_size_tried = 200

fn model_shares(row: Dimension) -> Bool { not row.is_fixed and row.part.size - row.part.under >= 0 }

fn model_middle(part: Part) -> Int { ((part.size - part.under) + (part.size + part.over)) / 2 }

fn model_parts(
  stackup: Stackup,
  adjusted: Id,
  size: Int,
  percent: Int,
  finest: Int,
) -> List<Part>? {
  var parts = List<Part>()
  for row in stackup.dimensions {
    var part = row.part
    if model_shares(row) {
      part.size = if row.id == adjusted { size } else { model_middle(row.part) }
      part.over = max((percent * (row.part.over + row.part.under)) / (100 * 2), finest)
      part.under = part.over
      if part.size - part.under < 0 { return none }
    }

    parts.push(part)
  }

  parts
}

fn model_offer(
  stackup: Stackup,
  adjusted: Dimension,
  finest: Int,
  basis: Basis,
) -> (Int, List<Part>)? {
  middle = model_middle(adjusted.part)
  sizes = List.filled_by(largest_size_tried + 1, it => it).sorted_by(it => (it - middle).abs())
  var last_tried: List<Part>? = none
  for percent in reverse 0..=1000 {
    // Most percentages give the same tolerances as the one before.
    tried = model_parts(stackup, adjusted.id, largest_size_tried, percent, finest)
    if tried is none or tried == last_tried { continue }
    last_tried = tried
    for size in sizes {
      parts = model_parts(stackup, adjusted.id, size, percent, finest) else continue
      verdict = fit.verdict(parts, stackup.required)
      if verdict == :guaranteed or (basis == :statistical and verdict == :likely) {
        return (percent, parts)
      }
    }
  }

  none
}

// Its numbers aren't all spelled as the page would, which shows whether a row was written again.
fn random_sheet(edit dice: random.Rng) -> Sheet {
  rows = List.filled_by(1 + dice.below(4), id => Row {
    id,
    direction: if dice.below(2) == 0 { :opens } else { :closes },
    size: "{dice.below(25)}e-3",
    over: entry(dice.below(6)),
    under: entry(dice.below(6)),
    is_fixed: dice.below(4) == 0,
  })

  nominal = stackup_of(Sheet { ..knee, rows }).answer().nominal
  low = (nominal - dice.below(30)).clamp(-50, 50)
  Sheet { rows, smallest_gap: entry(low), largest_gap: entry(low + dice.below(40)) }
}

test "sharing agrees with trying everything, in any order, and writes just what it offered" (
  seed: u32,
  basis: Basis,
) {
  set_time_limit(120s)
  var dice = random.new(seed)
  (sheet, finest) = (random_sheet(edit dice), 1 + dice.below(6))
  stackup = stackup_of(sheet)
  choices = stackup.dimensions.filter(model_shares)
  expect shared_dimensions(stackup) == choices
  if choices.is_empty() { return }
  adjusted = choices[dice.below(choices.size)]
  found = allocate(stackup, adjusted, finest, basis)
  turned =
    allocate(stackup_of(Sheet { ..sheet, rows: sheet.rows.reversed() }), adjusted, finest, basis)
  match found {
    :offered(offered) => {
      expect model_offer(stackup, adjusted, finest, basis) == (offered.percent, offered.parts)
      expect turned == :offered(Allocation { ..offered, parts: offered.parts.reversed() })
      after = sheet.with_parts(offered.parts)
      expect stackup_of(after).parts() == offered.parts
      expect stackup_of(after).answer() == offered.answer
      for at, row in stackup.dimensions {
        expect model_shares(row) or after.rows[at] == sheet.rows[at]
      }
    }
    :refused(would_take) => {
      tolerances = List.filled_by(finest, it => it + 1)
      expect would_take
        == tolerances.last_where(it => model_offer(stackup, adjusted, it, basis) is not none)
      expect would_take != finest and turned == found
    }
  }
}
