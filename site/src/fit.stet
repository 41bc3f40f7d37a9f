// Whether a chain leaves the gap that's required, and how sure that is.
import ./chain {
  Chain, Limits, Part, build_with_gap, is_build, measured_gap, nominal_gap, worst_case,
}
import ./spread { Bell, likely_range, spread_is_within }

pub const widest_gap = 5_000_000

// A limit on the gap, in microns. A negative one asks for interference, as in a press fit.
pub type Gap = Int where -widest_gap <= it <= widest_gap

pub data Required { low: Gap, high: Gap } where low <= high

pub fn Required.limits(self) -> Limits { Limits { low: @low, high: @high } }

pub table Verdict | headline: Str {
  guaranteed      | "Guaranteed to fit"
  likely          | "Likely to fit, but not guaranteed"
  unreliable      | "Too many won't fit"
  impossible      | "Can't fit"
}

// All that the page says about the gap.
pub data Answer { nominal: Int, worst: Limits, likely: Limits, bell: Bell, verdict: Verdict }

pub fn answer(parts: Chain, required: Required) -> Answer {
  claim never panics
  claim result.nominal == nominal_gap(parts)
  claim result.worst == worst_case(parts) and result.likely == likely_range(parts)
  claim result.verdict == verdict(parts, required)

  Answer {
    nominal: nominal_gap(parts),
    worst: worst_case(parts),
    likely: likely_range(parts),
    bell: spread.bell(parts),
    verdict: verdict(parts, required),
  }
}

pub fn verdict(parts: [Part], required: Required) -> Verdict {
  claim (result == :guaranteed) == worst_case(parts).is_within(required.limits())
  claim (result is :guaranteed | :likely) == spread_is_within(parts, required.limits())
  claim (result == :impossible)
    == (worst_case(parts).high < required.low or worst_case(parts).low > required.high)

  proof spread.likely_is_within_worst(parts)
  proof spread.rounding_decides_nothing(parts, required.limits())
  (worst, likely) = (worst_case(parts), likely_range(parts))
  if worst.is_within(required.limits()) { return :guaranteed }
  if likely.is_within(required.limits()) { return :likely }
  if worst.high < required.low or worst.low > required.high { :impossible } else { :unreliable }
}

// The harm to rule out: someone trusts the headline, makes every part to its drawing, and finds
// that they don't go together, or scraps a design that could have worked.
pub proof fn the_headline_is_true_of_every_build(parts: Chain, sizes: [Int], required: Required) {
  require is_build(parts, sizes)

  spec given = answer(parts, required).verdict
  spec fits = required.low <= measured_gap(parts, sizes) <= required.high
  claim if given == :guaranteed or given.headline == "Guaranteed to fit" { fits }
  claim if given == :impossible or given.headline == "Can't fit" { not fits }

  chain.no_build_escapes_the_worst_case(parts, sizes)
}

// These go both ways, so rewording a headline breaks them, and can't leave a claim about nothing.
pub proof fn each_headline_belongs_to_its_verdict(given: Verdict) {
  claim (given.headline == "Guaranteed to fit") == (given == :guaranteed)
  claim (given.headline == "Can't fit") == (given == :impossible)
  claim given.headline.ends_with("not guaranteed") == (given == :likely)
}

// Nor is the page ever vaguer than it need be. Between those two verdicts, some builds fit and some
// don't.
pub proof fn any_other_verdict_could_go_either_way(parts: Chain, required: Required) {
  require answer(parts, required).verdict is :likely | :unreliable

  spec worst = worst_case(parts)
  spec fitting = build_with_gap(parts, max(worst.low, required.low))
  spec misfit = build_with_gap(parts, if worst.low < required.low { worst.low } else { worst.high })
  claim is_build(parts, fitting) and required.low <= measured_gap(parts, fitting) <= required.high
  claim is_build(parts, misfit)
    and not (required.low <= measured_gap(parts, misfit) <= required.high)

  chain.builds_reach_every_gap_between(parts, max(worst.low, required.low))
}

pub proof fn order_never_changes_the_answer(parts: Chain, reordered: Chain, required: Required) {
  require is_permutation(parts, reordered)
  claim identical(answer(parts, required), answer(reordered, required))
}
