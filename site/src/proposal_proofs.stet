// What the solver's dialog promises. Each promise is judged by writing a part into the sheet, as
// the dialog's buttons do, and reading the sheet again.
import ./budget { Basis, is_joined }
import ./chain { Part, is_build, measured_gap }
import ./fit
import ./proposal { Outcome, Proposal, solve }
import ./sheet { Sheet }
import ./solver_proofs { may_replace }
import ./stackup { Dimension, Stackup, read }

// The badge, the chart and the estimate of misfits all come from the first offer's answer.
pub proof fn a_proposal_gives_the_answer_shown(
  sheet: Sheet,
  before: Stackup,
  dimension: Dimension,
  basis: Basis,
  found: Proposal,
) {
  require read(sheet) == before and before.dimensions.has(dimension)
  require identical(solve(before, dimension, basis), :proposed(found))
  claim read(sheet.with_part(dimension.id, found.first.part)) is some(after)
    and identical(after.answer(), found.first.answer)
  claim found.first.answer.verdict == :guaranteed
    or (basis == :statistical and found.first.answer.verdict == :likely)
  claim found.first.part.over >= 0
    and found.first.part.under >= 0
    and found.first.part.direction == dimension.part.direction

  only_the_chosen_part_changes(sheet, before, dimension, found.first.part)
  after = read(sheet.with_part(dimension.id, found.first.part)) else return
  spec others = before.parts_except(dimension.id)
  fit.order_never_changes_the_answer(after.parts(), others + [found.first.part], before.required)
  solver_proofs.the_widest_fits(
    others,
    dimension.part,
    found.first.part,
    after.parts(),
    before.required,
    basis,
  )
}

// The harm to rule out: someone takes either button under a badge that says it's guaranteed, makes
// every part to the sheet that results, and finds that they don't go together.
pub proof fn a_guaranteed_offer_fits_every_build(
  sheet: Sheet,
  before: Stackup,
  dimension: Dimension,
  basis: Basis,
  found: Proposal,
  taken: Part,
  after: Stackup,
  sizes: [Int],
) {
  require read(sheet) == before and before.dimensions.has(dimension)
  require identical(solve(before, dimension, basis), :proposed(found))
  require basis == :worst_case
    or found.first.answer.verdict == :guaranteed
    or (found.equal is some(equal) and equal.part == taken and equal.answer.verdict == :guaranteed)
  require taken == found.first.part or found.equal?.part == taken
  require read(sheet.with_part(dimension.id, taken)) == after and is_build(after.parts(), sizes)
  claim before.required.low <= measured_gap(after.parts(), sizes) <= before.required.high

  a_proposal_gives_the_answer_shown(sheet, before, dimension, basis, found)
  if found.equal?.part == taken {
    the_equal_offer_earns_the_badge(sheet, before, dimension, basis, found, taken)
  }

  fit.the_headline_is_true_of_every_build(after.parts(), sizes, before.required)
}

// The harm to rule out: a row can only be made at real sizes, someone takes either button, and its
// drawing then allows a part that's shorter than nothing.
pub proof fn no_offer_lets_a_solid_part_be_shorter_than_nothing(
  before: Stackup,
  dimension: Dimension,
  basis: Basis,
  found: Proposal,
  taken: Part,
  made_at: Int,
) {
  require before.dimensions.has(dimension) and dimension.part.size - dimension.part.under >= 0
  require identical(solve(before, dimension, basis), :proposed(found))
  require taken == found.first.part or found.equal?.part == taken
  require taken.size - taken.under <= made_at <= taken.size + taken.over
  claim made_at >= 0
}

// If any part that's allowed in that row would fit, there's a proposal, and its limits take in that
// part's. So the dialog never says that no tolerance would do, or that the size has to change,
// unless it's so.
pub proof fn no_wider_part_would_fit(
  sheet: Sheet,
  before: Stackup,
  dimension: Dimension,
  basis: Basis,
  rival: Part,
  after: Stackup,
) {
  require read(sheet) == before and before.dimensions.has(dimension)
  require may_replace(rival, dimension.part)
  require read(sheet.with_part(dimension.id, rival)) == after
    and basis.accepts(after.answer().verdict)
  claim solve(before, dimension, basis) is :proposed(found)
    and found.first.part.size - found.first.part.under <= rival.size - rival.under
    and rival.size + rival.over <= found.first.part.size + found.first.part.over
    and (if rival.size == dimension.part.size { found.first.part.size == rival.size })

  only_the_chosen_part_changes(sheet, before, dimension, rival)
  spec others = before.parts_except(dimension.id)
  solver_proofs.nothing_wider_fits(
    others,
    dimension.part,
    rival,
    after.parts(),
    before.required,
    basis,
  )
}

spec fn says_to_reverse(outcome: Outcome) -> Bool {
  outcome is :out_of_reach(reason)
    and reason == "It would have to lie wholly below zero. Reverse its direction, and solve again."
}

// The advice is given just where an offset has no offer, and solving it reversed gives one.
pub proof fn reversing_is_advised_just_when_it_works(
  sheet: Sheet,
  before: Stackup,
  dimension: Dimension,
  basis: Basis,
  reversed: Dimension,
  after: Stackup,
) {
  spec part = dimension.part

  require read(sheet) == before and before.dimensions.has(dimension)
  require reversed.id == dimension.id
    and reversed.part == Part { ..part, direction: part.direction.opposite() }
  require read(sheet.with_part(dimension.id, reversed.part)) == after
    and after.dimensions.has(reversed)

  claim says_to_reverse(solve(before, dimension, basis))
    == (part.size - part.under < 0
      and solve(before, dimension, basis) is not :proposed(_)
      and solve(after, reversed, basis) is :proposed(_))

  only_the_chosen_part_changes(sheet, before, dimension, reversed.part)
  at = before.dimensions.find(dimension) else return
  prove after.dimensions[at] == reversed
  prove after.parts() == before.parts().with_item_at(at, reversed.part)
  prove before.parts_except(dimension.id) == before.parts().without(at)
  prove after.parts_except(dimension.id) == after.parts().without(at)
  prove after.parts_except(dimension.id) == before.parts_except(dimension.id)
}

// The harm to rule out: someone gives up on an offset, or tightens other parts, when it only has to
// face the other way.
pub proof fn an_offset_that_could_fit_is_never_a_dead_end(
  sheet: Sheet,
  before: Stackup,
  dimension: Dimension,
  basis: Basis,
  rival: Part,
  after: Stackup,
) {
  require read(sheet) == before and before.dimensions.has(dimension)
  require dimension.part.size - dimension.part.under < 0
  require read(sheet.with_part(dimension.id, rival)) == after
    and basis.accepts(after.answer().verdict)
  claim solve(before, dimension, basis) is :proposed(_)
    or says_to_reverse(solve(before, dimension, basis))

  only_the_chosen_part_changes(sheet, before, dimension, rival)
  solver_proofs.nothing_wider_fits(
    before.parts_except(dimension.id),
    Part { ..dimension.part, direction: rival.direction },
    rival,
    after.parts(),
    before.required,
    basis,
  )
}

// The "Or ±" offer earns the proposal's badge, or a guarantee where it has stopped at zero.
pub proof fn the_equal_offer_earns_the_badge(
  sheet: Sheet,
  before: Stackup,
  dimension: Dimension,
  basis: Basis,
  found: Proposal,
  equal: Part,
) {
  require read(sheet) == before and before.dimensions.has(dimension)
  require identical(solve(before, dimension, basis), :proposed(found))
    and found.equal?.part == equal
  claim equal.over > 0 and equal == Part { ..dimension.part, over: equal.over, under: equal.over }
  claim read(sheet.with_part(dimension.id, equal)) is some(after)
    and (after.answer().verdict == found.first.answer.verdict
      or (dimension.part.is_solid()
        and equal.under == equal.size
        and after.answer().verdict == :guaranteed))

  // Whichever button is pressed, the sheet gets the figures that were shown with it.
  claim read(sheet.with_part(dimension.id, equal)) is some(after)
    and found.equal is some(shown)
    and identical(after.answer(), shown.answer)

  only_the_chosen_part_changes(sheet, before, dimension, equal)
  after = read(sheet.with_part(dimension.id, equal)) else return
  spec others = before.parts_except(dimension.id)
  fit.order_never_changes_the_answer(after.parts(), others + [equal], before.required)
  solver_proofs.both_offers_get_one_verdict(
    others,
    dimension.part,
    found.first.part,
    equal,
    others + [found.first.part],
    after.parts(),
    before.required,
    basis,
  )
}

// If an allowed ± tolerance would fit at the present size, one that's at least as wide is offered.
pub proof fn no_wider_equal_would_fit(
  sheet: Sheet,
  before: Stackup,
  dimension: Dimension,
  basis: Basis,
  rival: Part,
  after: Stackup,
) {
  require read(sheet) == before and before.dimensions.has(dimension)
  require rival.over > 0 and rival == Part { ..dimension.part, over: rival.over, under: rival.over }
  require may_replace(rival, dimension.part)
  require read(sheet.with_part(dimension.id, rival)) == after
    and basis.accepts(after.answer().verdict)
  claim solve(before, dimension, basis) is :proposed(found)
    and is_as_wide_and_equal((found.equal else found.first).part, rival)

  only_the_chosen_part_changes(sheet, before, dimension, rival)
  no_wider_part_would_fit(sheet, before, dimension, basis, rival, after)
  spec others = before.parts_except(dimension.id)
  solver_proofs.no_wider_equal_fits(
    others,
    dimension.part,
    rival,
    after.parts(),
    before.required,
    basis,
  )
}

spec fn is_as_wide_and_equal(offer: Part, rival: Part) -> Bool {
  offer.size == rival.size and offer.over == offer.under and offer.over >= rival.over
}

// The solver works on just the parts that stay as they are.
proof fn only_the_chosen_part_changes(
  sheet: Sheet,
  before: Stackup,
  dimension: Dimension,
  part: Part,
) {
  require read(sheet) == before and before.dimensions.has(dimension)
  claim read(sheet.with_part(dimension.id, part)) is some(after)
    and after.required == before.required
    and is_joined(before.parts_except(dimension.id), part, after.parts())

  at = before.dimensions.find(dimension) else return
  after = read(sheet.with_part(dimension.id, part)) else return
  prove after.parts() == before.parts().with_item_at(at, part)

  // No other dimension has this id, so no other is left out.
  prove before.parts_except(dimension.id) == before.parts().without(at)
}
