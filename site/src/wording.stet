// The sentences that explain an answer, and the wording that several parts of the page use.
import ./chain { Limits, Part }
import ./fit { Answer, Required }
import ./millimeters { mm }
import ./sheet { End, Measure, Sheet }
import ./stackup

pub const no_answer = "No answer yet"

pub fn range(limits: Limits) -> Text { "{mm(limits.low)} to {mm(limits.high)}" }

pub fn microns(count: Int) -> Text { "{count.with_commas()} µm" }

// A part as it's written on a drawing.
pub fn callout(part: Part) -> Text {
  if part.over == part.under { return "{mm(part.size)} ±{mm(part.over)}" }
  "{mm(part.size)} +{mm(part.over)} −{mm(part.under)}"
}

pub const below_zero_caution =
  "Its lower limit is below zero, which suits an offset but not a solid part."

pub fn explanation(answer: Answer, required: Required) -> Text {
  claim result.ends_with("so every assembly fits.") == (answer.verdict == :guaranteed) by {
    prove if result.ends_with("so every assembly fits.") { result[result.size - 3] == 't' }
  }

  claim result.starts_with("The likely spread fits, but") == (answer.verdict == :likely)

  limits = required.limits()
  match answer.verdict {
    :guaranteed => "Any parts made within tolerance leave a gap of {range(answer.worst)} mm, so every assembly fits."
    :likely => "The likely spread fits, but parts made within tolerance can still leave a gap that's {miss(answer.worst, limits)}."
    :unreliable => "Even the likely spread reaches a gap that's {miss(answer.likely, limits)}."
    :impossible if answer.worst.high < limits.low => "At best, the gap is still {microns(limits.low - answer.worst.high)} too tight. Check the sizes and directions."
    :impossible => "At best, the gap is still {microns(answer.worst.low - limits.high)} too loose. Check the sizes and directions."
  }
}

// How a range lies against the required limits.
pub fn margin(gap: Limits, limits: Limits) -> Text {
  claim result.ends_with("to spare") == (limits.low <= gap.low and gap.high <= limits.high)

  if not gap.is_within(limits) { return miss(gap, limits) }
  "{microns(min(gap.low - limits.low, limits.high - gap.high))} to spare"
}

fn miss(gap: Limits, limits: Limits) -> Text {
  var misses = List<Text>()
  if gap.low < limits.low { misses.push("{microns(limits.low - gap.low)} too tight") }
  if gap.high > limits.high { misses.push("{microns(gap.high - limits.high)} too loose") }
  misses.join(" or ")
}

// How many assemblies are expected not to fit. Only the worst case can say "None" or "All".
pub fn misfits(answer: Answer, required: Required) -> Text {
  claim (result == "None") == (answer.verdict == :guaranteed)
  claim (result == "All") == (answer.verdict == :impossible)

  match answer.verdict {
    :guaranteed => "None"
    :impossible => "All"
    :likely | :unreliable => estimate(answer.bell.share_outside(required.limits()))
  }
}

fn estimate(share: F64) -> Text {
  if share < 0.000001 { return "Under 1 in a million" }
  if share > 0.99 { return "Over 99%" }
  if share >= 0.1 { return "About {(share * 100.0).to_fixed(0)}%" }
  "About 1 in {two_figures(1.0 / share).with_commas()}"
}

fn two_figures(number: F64) -> Int {
  step = 10.pow(number.to_int_clamped(10, 1_000_000).ilog10() - 1)
  (number / F64(step)).round().to_int_clamped() * step
}

// The first thing to do to a sheet that has no answer yet.
pub fn next_step(sheet: Sheet) -> Text {
  claim result.is_empty() == stackup.is_complete(sheet)

  if sheet.rows.is_empty() {
    return "Add the dimensions that lead from one side of the gap to the other."
  }

  for at, row in sheet.rows {
    invariant every earlier in sheet.rows[..at] { earlier.part() is not none }

    for measure in Measure.all {
      if row.mistake(measure) is some(mistake) {
        return "{measure.label} of {row.title()}: {mistake.advice}"
      }
    }
  }

  for end in End.all {
    if sheet.gap_mistake(end) is some(mistake) { return "{end.label}: {mistake.advice}" }
  }

  ""
}
