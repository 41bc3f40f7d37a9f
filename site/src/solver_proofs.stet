// What the solver promises. Each promise is judged by the page's own verdict on `whole`, which is
// the other parts with the proposal, or a rival to it, in any order.
import ./budget {
  Basis, Budget, budget_agrees_with_verdict, budget_for, centering_never_hurts, is_joined,
  the_band_from_zero_fits, the_band_from_zero_takes_in_any_other,
}
import ./chain { Chain, Part }
import ./fit { Required, verdict }
import ./solver { widest, widest_equal }
import ./spread

pub proof fn the_widest_fits(
  others: Chain,
  part: Part,
  best: Part,
  whole: Chain,
  required: Required,
  basis: Basis,
) {
  require is_joined(others, best, whole)
  require widest(others, part, required, basis) == :found(best)
  claim best.over >= 0 and best.under >= 0 and best.direction == part.direction
  claim basis.accepts(verdict(whole, required))

  budget_agrees_with_verdict(others, best, whole, required)
  spec budget = budget_for(others, required)
  if budget.goes_below_zero(part.direction, basis) {
    the_band_from_zero_fits(budget, part.direction, basis)
  }
}

// Only a row whose lower limit is below zero already may be given such a limit.
pub spec fn may_replace(rival: Part, part: Part) -> Bool {
  rival.direction == part.direction
    and (rival.size - rival.under >= 0 or part.size - part.under < 0)
}

// Any allowed part that fits lies inside the proposal's limits, so none has a wider band, and the
// solver gives up only when none at all would fit.
pub proof fn nothing_wider_fits(
  others: Chain,
  part: Part,
  rival: Part,
  whole: Chain,
  required: Required,
  basis: Basis,
) {
  require is_joined(others, rival, whole) and may_replace(rival, part)
  require basis.accepts(verdict(whole, required))
  claim widest(others, part, required, basis) is :found(best)
    and best.size - best.under <= rival.size - rival.under
    and rival.size + rival.over <= best.size + best.over
    and (if rival.size == part.size { best.size == part.size })

  budget_agrees_with_verdict(others, rival, whole, required)
  spec budget = budget_for(others, required)
  centering_never_hurts(budget, rival.least_effect() + rival.most_effect(), rival.band(), basis)
  if part.is_solid() and budget.goes_below_zero(part.direction, basis) {
    the_band_from_zero_takes_in_any_other(
      budget,
      part.direction,
      rival.size - rival.under,
      rival.size + rival.over,
      basis,
    )
  }
}

pub proof fn the_widest_equal_fits(
  others: Chain,
  part: Part,
  best: Part,
  whole: Chain,
  required: Required,
  basis: Basis,
) {
  require is_joined(others, best, whole)
  require widest_equal(others, part, required, basis) == best
  claim best.over >= 0 and best == Part { ..part, over: best.over, under: best.over }
  claim basis.accepts(verdict(whole, required))

  budget_agrees_with_verdict(others, best, whole, required)
}

pub proof fn no_wider_equal_fits(
  others: Chain,
  part: Part,
  rival: Part,
  whole: Chain,
  required: Required,
  basis: Basis,
) {
  require is_joined(others, rival, whole) and may_replace(rival, part)
  require rival == Part { ..part, over: rival.over, under: rival.over }
  require basis.accepts(verdict(whole, required))
  claim widest_equal(others, part, required, basis) is some(best) and rival.over <= best.over

  budget_agrees_with_verdict(others, rival, whole, required)
}

// Even where only a statistical fit was asked for, one offer is guaranteed only if the other is.
// The exception is an equal offer that stops at zero, which may be guaranteed alone.
pub proof fn both_offers_get_one_verdict(
  others: Chain,
  part: Part,
  best: Part,
  equal: Part,
  with_best: Chain,
  with_equal: Chain,
  required: Required,
  basis: Basis,
) {
  require is_joined(others, best, with_best) and is_joined(others, equal, with_equal)
  require widest(others, part, required, basis) == :found(best)
  require widest_equal(others, part, required, basis) == equal and equal.over > 0
  claim verdict(with_equal, required) == verdict(with_best, required)
    or (part.is_solid()
      and equal.under == equal.size
      and verdict(with_equal, required) == :guaranteed)

  the_widest_fits(others, part, best, with_best, required, basis)
  the_widest_equal_fits(others, part, equal, with_equal, required, basis)
  if basis == :worst_case { return }

  // The equal offer lies inside the other's limits, so it's guaranteed if that is.
  nothing_wider_fits(others, part, equal, with_equal, required, basis)
  budget_agrees_with_verdict(others, best, with_best, required)
  budget_agrees_with_verdict(others, equal, with_equal, required)
  spec budget = budget_for(others, required)
  if not budget.allows_part(equal, :worst_case) { return }
  if part.is_solid() and equal.under == equal.size { return }

  // The other way about, the rest of the chain must vary so little that statistics gain nothing.
  spread.squares_are_within_the_width(others)
  prove not budget.allows(2 * part.nominal_effect(), equal.band() + 2, :statistical)
  gains_nothing_only_if_tiny(budget, 2 * part.nominal_effect(), equal.band())
  spread.only_perfect_parts_have_no_spread(others)
  prove (budget.room + budget.twice_ideal - budget.used) % 2 == 0
  a_tiny_spread_gains_nothing(budget, best)
}

proof fn gains_nothing_only_if_tiny(budget: Budget, twice_middle: Int, band: Int) {
  require band >= 2 and budget.used_squared <= budget.used * budget.used
  require budget.allows(twice_middle, band, :worst_case)
  require not budget.allows(twice_middle, band + 2, :statistical)
  claim budget.used <= 2
}

// This holds because both of a part's limits are whole microns.
proof fn a_tiny_spread_gains_nothing(budget: Budget, part: Part) {
  require budget.used <= 2 and (budget.used == 0 or budget.used_squared > 0)
  require (budget.room + budget.twice_ideal - budget.used) % 2 == 0
  require budget.allows_part(part, :statistical)
  claim budget.allows_part(part, :worst_case)

  spec twice_middle = part.least_effect() + part.most_effect()
  spec room =
    budget.room - max(twice_middle - budget.twice_ideal, budget.twice_ideal - twice_middle)

  // The band leaves a micron for any spread at all, and what's then left over is even.
  prove part.band() <= room and (budget.used == 0 or part.band() < room)
  prove (room - budget.used - part.band()).floor_mod(2) == 0
}

pub proof fn order_never_changes_a_proposal(
  others: Chain,
  reordered: Chain,
  part: Part,
  required: Required,
  basis: Basis,
) {
  require is_permutation(others, reordered)
  claim widest(others, part, required, basis) == widest(reordered, part, required, basis)
  claim widest_equal(others, part, required, basis)
    == widest_equal(reordered, part, required, basis)

  prove identical(budget_for(others, required), budget_for(reordered, required))
}
