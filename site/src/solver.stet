// Finds the widest tolerance that one part can have while the assembly still fits. A proposal is a
// Part, whose tolerances are Lengths, so a negative one can't even be written down.
import ./budget { Basis, budget_for }
import ./chain { Chain, Limits, Part, longest }
import ./fit { Required }

// With `no_room`, the other parts already vary by more than the gap may. With `out_of_reach` there
// is room, but only at a size that no part can have, such as one below zero.
pub type Solution = found(Part) | no_room | out_of_reach

// The widest tolerance for a part, which may be unequal. Its nominal size is kept unless
// that would take a negative tolerance. A solid part's lower limit stops at zero.
pub fn widest(others: Chain, part: Part, required: Required, basis: Basis) -> Solution {
  claim never panics

  budget = budget_for(others, required)
  effects = budget.widest_effects(basis) else return :no_room
  sizes = if part.direction == :opens {
    effects
  } else {
    Limits { low: -effects.high, high: -effects.low }
  }

  if sizes.high < 0 or sizes.low > longest { return :out_of_reach }
  if sizes.low >= 0 or not part.is_solid() { return :found(spanning(part, sizes)) }

  // Just cutting the band off at zero would move its middle, and the likely spread with it.
  band = budget.widest_band_from_zero(part.direction, basis) else return :out_of_reach
  :found(spanning(part, Limits { low: 0, high: band }))
}

// The part, rewritten so that it may be made at exactly these sizes.
fn spanning(part: Part, sizes: Limits) -> Part {
  middle = (sizes.low + sizes.high).floor_div(2).clamp(0, longest)
  size = if sizes.low <= part.size <= sizes.high { part.size } else { middle }
  Part { direction: part.direction, size, over: sizes.high - size, under: size - sizes.low }
}

// The widest equal tolerance for a part at the size that it has now, if there is one.
pub fn widest_equal(others: Chain, part: Part, required: Required, basis: Basis) -> Part? {
  claim never panics

  budget = budget_for(others, required)
  band = try budget.widest_band(2 * part.nominal_effect(), basis)
  tolerance = if part.is_solid() { min(band / 2, part.size) } else { band / 2 }
  Part { ..part, over: tolerance, under: tolerance }
}
