// A part's limits as its drawing gives them, such as 11.966/11.984 or 12 −0.016/−0.034.
import ./chain { Direction, Limits, Part, longest }
import ./millimeters { Mistake, has_decimals, plain, read_deviation, read_length }

// Limits that a row can hold. Their sum is twice their middle, which needn't be whole.
pub type TypedLimits = Limits
  where 0 <= it.low + it.high <= 2 * longest and 0 <= it.high - it.low <= 2 * longest

pub fn read_limits(text: Str) -> TypedLimits {
  (first, second) = read_pair(plain(text)) catch mistake {
    fail if mistake is :blank | :not_a_number { Mistake.not_limits } else { mistake }
  }

  if first + second < 0 { fail Mistake.middle_negative }
  if first + second > 2 * longest { fail Mistake.middle_too_long }
  Limits { low: min(first, second), high: max(first, second) }
}

// The two limits, in the order that they were typed.
fn read_pair(text: Str) -> (Int, Int) {
  (before, some(after)) = text.cut('/') else fail Mistake.not_limits
  if before.trim().cut(' ') is (size, some(deviation)) {
    base = read_length(size) catch :signed { fail Mistake.signed_size }
    return (base + read_deviation(deviation), base + read_deviation(after))
  }

  pair = (read_length(before), read_length(after)) catch :signed { fail Mistake.signed_limit }
  if not has_decimals(before) and not has_decimals(after) { fail Mistake.fraction }
  pair
}

// The part that's machined to the middle of these limits. If they're an odd number of microns
// apart, an equal tolerance would move one of them and so the worst case, so over takes the extra.
pub fn centered(limits: TypedLimits, direction: Direction) -> Part {
  claim result.direction == direction
  claim result.size - result.under == limits.low and result.size + result.over == limits.high
  claim result.over - result.under == (limits.high - limits.low) % 2

  under = limits.width() / 2
  Part { direction, size: limits.low + under, over: limits.width() - under, under }
}
