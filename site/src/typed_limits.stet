// A part's limits as its drawing gives them, such as 11.966/11.984 or 12 −0.016/−0.034.
import ./chain { Direction, Limits, Part, longest }

// Limits that a row can hold. Their sum is twice their middle, which needn't be whole.
pub type TypedLimits = Limits
  where 0 <= it.low + it.high <= 2 * longest and 0 <= it.high - it.low <= 2 * longest

// The part that's machined to the middle of these limits. If they're an odd number of microns
// apart, an equal tolerance would move one of them and so the worst case, so over takes the extra.
pub fn centered(limits: TypedLimits, direction: Direction) -> Part {
  claim result.direction == direction
  claim result.size - result.under == limits.low and result.size + result.over == limits.high
  claim result.over - result.under == (limits.high - limits.low) % 2

  under = limits.width() / 2
  Part { direction, size: limits.low + under, over: limits.width() - under, under }
}
