// What the solver promises. Each promise is judged by the page's own verdict on `whole`, which is
// the other parts with the proposal, or a rival to it, in any order.
import ./budget { Basis, budget_agrees_with_verdict, budget_for, centering_never_hurts, is_joined }
import ./chain { Chain, Part }
import ./fit { Required, verdict }
import ./solver { widest, widest_equal }

pub proof fn the_widest_fits(
  others: Chain,
  part: Part,
  best: Part,
  whole: Chain,
  required: Required,
  basis: Basis,
) {
  require is_joined(others, best, whole)
  require widest(others, part, required, basis) == :found(best)
  claim best.over >= 0 and best.under >= 0 and best.direction == part.direction
  claim basis.accepts(verdict(whole, required))

  budget_agrees_with_verdict(others, best, whole, required)
}

// Any part that fits lies inside the proposal's limits, so none has a wider band, and the solver
// gives up only when no part at all would fit.
pub proof fn nothing_wider_fits(
  others: Chain,
  part: Part,
  rival: Part,
  whole: Chain,
  required: Required,
  basis: Basis,
) {
  require is_joined(others, rival, whole) and rival.direction == part.direction
  require basis.accepts(verdict(whole, required))
  claim widest(others, part, required, basis) is :found(best)
    and best.size - best.under <= rival.size - rival.under
    and rival.size + rival.over <= best.size + best.over
    and (if rival.size == part.size { best.size == part.size })

  budget_agrees_with_verdict(others, rival, whole, required)
  centering_never_hurts(
    budget_for(others, required),
    rival.least_effect() + rival.most_effect(),
    rival.band(),
    basis,
  )
}

pub proof fn the_widest_equal_fits(
  others: Chain,
  part: Part,
  best: Part,
  whole: Chain,
  required: Required,
  basis: Basis,
) {
  require is_joined(others, best, whole)
  require widest_equal(others, part, required, basis) == best
  claim best.over >= 0 and best == Part { ..part, over: best.over, under: best.over }
  claim basis.accepts(verdict(whole, required))

  budget_agrees_with_verdict(others, best, whole, required)
}

pub proof fn no_wider_equal_fits(
  others: Chain,
  part: Part,
  rival: Part,
  whole: Chain,
  required: Required,
  basis: Basis,
) {
  require is_joined(others, rival, whole)
  require rival == Part { ..part, over: rival.over, under: rival.over }
  require basis.accepts(verdict(whole, required))
  claim widest_equal(others, part, required, basis) is some(best) and rival.over <= best.over

  budget_agrees_with_verdict(others, rival, whole, required)
}

pub proof fn order_never_changes_a_proposal(
  others: Chain,
  reordered: Chain,
  part: Part,
  required: Required,
  basis: Basis,
) {
  require is_permutation(others, reordered)
  claim widest(others, part, required, basis) == widest(reordered, part, required, basis)
  claim widest_equal(others, part, required, basis)
    == widest_equal(reordered, part, required, basis)

  prove identical(budget_for(others, required), budget_for(reordered, required))
}
