// What sharing the tolerance promises. Each promise is judged by the page's own verdict on a chain
// that follows the rules, which are stated again here and use none of the search's arithmetic.
import ./allocation { Allocation, Terms, allocate, can_meet, fitting_sizes, twice_middle_effect }
import ./budget { Basis }
import ./chain { Chain, Finest, Part, is_build, measured_gap }
import ./fit { verdict }
import ./number_fields { read_finest, read_size, read_tolerance }
import ./sheet { Sheet }
import ./spread
import ./stackup { Dimension, Stackup, read }

pub spec fn must_stay(row: Dimension) -> Bool { row.is_fixed or row.part.size - row.part.under < 0 }

spec fn middle_of(part: Part) -> Int { ((part.size - part.under) + (part.size + part.over)) / 2 }

// A Part's type keeps its size within 10 m.
spec fn follows_the_rules(part: Part, row: Dimension, adjusted: Dimension, terms: Terms) -> Bool {
  if must_stay(row) { return part == row.part }
  part.direction == row.part.direction
    and part.over == max(terms.percent * (row.part.over + row.part.under) / 200, terms.finest)
    and part.under == part.over
    and part.size - part.under >= 0
    and (row.id == adjusted.id or part.size == middle_of(row.part))
}

// Whether `parts` shares the tolerance on these terms, with the adjusted part at this size.
spec fn is_sharing(
  parts: [Part],
  rows: [Dimension],
  adjusted: Dimension,
  size: Int,
  terms: Terms,
) -> Bool {
  parts.size == rows.size and every i, row in rows {
    follows_the_rules(parts[i], row, adjusted, terms)
      and (row.id != adjusted.id or parts[i].size == size)
  }
}

pub proof fn an_offer_follows_the_rules_and_fits(
  before: Stackup,
  adjusted: Dimension,
  finest: Finest,
  basis: Basis,
  found: Allocation,
) {
  require before.dimensions.has(adjusted) and not must_stay(adjusted)
  require identical(allocate(before, adjusted, finest, basis), :offered(found))

  spec terms = Terms { percent: found.percent, finest }
  claim is_sharing(found.parts, before.dimensions, adjusted, found.adjusted_size, terms)
  claim identical(found.answer, fit.answer(found.parts, before.required))
  claim found.answer.verdict == :guaranteed
    or (basis == :statistical and found.answer.verdict == :likely)

  the_search_agrees_with_the_verdict(
    before, adjusted, found.adjusted_size, terms, basis, found.parts,
  )
}

// If any sharing would fit, there's an offer. Its percentage is at least as great, and if it's the
// same, the offer's adjusted part is at least as near its middle.
pub proof fn no_better_sharing_would_fit(
  before: Stackup,
  adjusted: Dimension,
  size: Int,
  terms: Terms,
  basis: Basis,
  rival: Chain,
) {
  require before.dimensions.has(adjusted) and not must_stay(adjusted)
  require is_sharing(rival, before.dimensions, adjusted, size, terms)
  require basis.accepts(verdict(rival, before.required))

  spec middle = middle_of(adjusted.part)
  claim allocate(before, adjusted, terms.finest, basis) is :offered(found)
    and found.percent >= terms.percent
    and (if found.percent == terms.percent {
      distance(found.adjusted_size, middle) <= distance(size, middle)
    })

  the_search_agrees_with_the_verdict(before, adjusted, size, terms, basis, rival)
}

spec fn distance(a: Int, b: Int) -> Int { max(a - b, b - a) }

// A refusal's advice is true. Just the finest tolerances up to the one that it names get an offer.
pub proof fn a_refusal_names_what_it_would_take(
  before: Stackup,
  adjusted: Dimension,
  finest: Finest,
  basis: Basis,
  would_take: Finest?,
  tried: Finest,
) {
  require before.dimensions.has(adjusted) and not must_stay(adjusted)
  require identical(allocate(before, adjusted, finest, basis), :refused(would_take))
  claim (allocate(before, adjusted, tried, basis) is :offered(_))
    == (would_take is some(named) and tried <= named)
}

proof fn the_search_agrees_with_the_verdict(
  before: Stackup,
  adjusted: Dimension,
  size: Int,
  terms: Terms,
  basis: Basis,
  parts: Chain,
) {
  require before.dimensions.has(adjusted) and not must_stay(adjusted)
  require is_sharing(parts, before.dimensions, adjusted, size, terms)

  spec fits = basis.accepts(verdict(parts, before.required))
  claim fits == fitting_sizes(before, adjusted, terms, basis).has(size)
  claim if fits { can_meet(before, adjusted, terms, basis) }

  at = before.dimensions.find(adjusted) else return
  the_sums_agree(parts, before.dimensions, adjusted, at, size, terms)
  spread.rounding_decides_nothing(parts, before.required.limits())
}

// The adjusted part is at `at`, which is past the end once the induction has taken it off.
proof fn the_sums_agree(
  parts: [Part],
  rows: [Dimension],
  adjusted: Dimension,
  at: Size,
  size: Int,
  terms: Terms,
) {
  require is_sharing(parts, rows, adjusted, size, terms) and not must_stay(adjusted)
  require every i, row in rows {
    if i == at { row == adjusted } else { row.id != adjusted.id }
  }

  spec low = parts.sum(part => part.least_effect())
  spec high = parts.sum(part => part.most_effect())
  spec growth = if at < rows.size { size - middle_of(adjusted.part) } else { 0 }
  claim low + high
    == rows.sum(twice_middle_effect)
      + (if adjusted.part.direction == :opens { 2 * growth } else { -2 * growth })
  claim high - low == rows.sum(it => terms.band(it))
  claim parts.sum(part => part.band() * part.band())
    == rows.sum(it => terms.band(it) * terms.band(it))

  if rows.size > 0 {
    the_sums_agree(parts[..rows.size - 1], rows[..rows.size - 1], adjusted, at, size, terms)
  }
}

// The badge, the chart and the estimate of misfits all come from the offer's answer.
pub proof fn taking_an_offer_gives_what_was_shown(
  sheet: Sheet,
  before: Stackup,
  adjusted: Dimension,
  finest: Finest,
  basis: Basis,
  found: Allocation,
) {
  require read(sheet) == before and before.dimensions.has(adjusted) and not must_stay(adjusted)
  require identical(allocate(before, adjusted, finest, basis), :offered(found))
  claim found.parts.size == sheet.rows.size
  claim read(sheet.with_parts(found.parts)) is some(after)
    and after.parts() == found.parts
    and after.required == before.required
    and identical(after.answer(), found.answer)
}

// The harm to rule out: someone takes an offer, and the sheet then rewrites a part that she has
// bought, or asks her shop for what it can't hold or for a part that's shorter than nothing. This
// names the fields as they're typed.
pub proof fn sharing_asks_for_nothing_that_cannot_be_had(
  sheet: Sheet,
  before: Stackup,
  adjusted: Dimension,
  finest: Finest,
  basis: Basis,
  found: Allocation,
) {
  require read(sheet) == before and sheet.finest() == finest
  require before.dimensions.has(adjusted) and not must_stay(adjusted)
  require identical(allocate(before, adjusted, finest, basis), :offered(found))
  claim every i, row in sheet.rows {
    taken = sheet.with_parts(found.parts).rows[i]
    if row.is_fixed or read_tolerance(row.under) > read_size(row.size) {
      taken == row
    } else {
      read_tolerance(taken.over) >= read_finest(sheet.finest_tolerance)
        and read_tolerance(taken.under) >= read_finest(sheet.finest_tolerance)
        and read_tolerance(taken.under) <= read_size(taken.size)
    }
  }

  an_offer_follows_the_rules_and_fits(before, adjusted, finest, basis, found)
}

// The harm to rule out: someone takes an offer that's said to be guaranteed, makes every part to
// the sheet that results, and finds that they don't go together.
pub proof fn a_guaranteed_sharing_fits_every_build(
  sheet: Sheet,
  before: Stackup,
  adjusted: Dimension,
  finest: Finest,
  basis: Basis,
  found: Allocation,
  after: Stackup,
  sizes: [Int],
) {
  require read(sheet) == before and before.dimensions.has(adjusted) and not must_stay(adjusted)
  require identical(allocate(before, adjusted, finest, basis), :offered(found))
  require basis == :worst_case or found.answer.verdict == :guaranteed
  require read(sheet.with_parts(found.parts)) == after and is_build(after.parts(), sizes)
  claim before.required.low <= measured_gap(after.parts(), sizes) <= before.required.high

  an_offer_follows_the_rules_and_fits(before, adjusted, finest, basis, found)
  taking_an_offer_gives_what_was_shown(sheet, before, adjusted, finest, basis, found)
  fit.the_headline_is_true_of_every_build(after.parts(), sizes, before.required)
}
