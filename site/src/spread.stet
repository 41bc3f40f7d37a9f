// The statistically likely spread of the gap, by root sum of squares. It takes each part to be
// independent, normally distributed and centered in its band, with three standard deviations to
// each side. The gap is then normal too, and centered in its worst case.
import ./chain { Limits, Part, worst_case }

// The square of the likely spread's width. Keeping the square keeps it a whole number, so unlike a
// sum of floats, it can't depend on the order of the parts.
pub fn squared_spread(parts: [Part]) -> Int { parts.sum(part => part.band() * part.band()) }

// Three standard deviations to each side of the middle, rounded outward to whole microns.
pub fn likely_range(parts: [Part]) -> Limits {
  worst = worst_case(parts)
  twice_middle = worst.low + worst.high
  width = root_rounded_up(squared_spread(parts))
  Limits { low: (twice_middle - width).floor_div(2), high: (twice_middle + width).ceil_div(2) }
}

pub fn root_rounded_up(square: Int) -> Int {
  root = square.isqrt()
  if root * root == square { root } else { root + 1 }
}

// Whether the unrounded spread is inside these limits. Both sides are doubled and squared, so that
// it needs no fractions or roots.
pub spec fn spread_is_within(parts: [Part], limits: Limits) -> Bool {
  twice_middle = worst_case(parts).low + worst_case(parts).high
  room = min(twice_middle - 2 * limits.low, 2 * limits.high - twice_middle)
  room >= 0 and squared_spread(parts) <= room * room
}

// Rounding never lets a spread pass that would fail, or the other way about.
pub proof fn rounding_decides_nothing(parts: [Part], limits: Limits) {
  claim likely_range(parts).is_within(limits) == spread_is_within(parts, limits)
}

// The page never calls a gap likely that's beyond the worst case.
pub proof fn likely_is_within_worst(parts: [Part]) {
  claim likely_range(parts).is_within(worst_case(parts))

  squares_are_within_the_width(parts)
  rounding_decides_nothing(parts, worst_case(parts))
}

pub proof fn squares_are_within_the_width(parts: [Part]) {
  spec width = parts.sum(part => part.most_effect()) - parts.sum(part => part.least_effect())
  claim width >= 0 and parts.sum(part => part.band() * part.band()) <= width * width

  last = parts.last() else return
  squares_are_within_the_width(parts[..parts.size - 1])
  square_of_a_sum(width - last.band(), last.band(), width)
}

pub proof fn only_perfect_parts_have_no_spread(parts: [Part]) {
  claim if squared_spread(parts) == 0 { worst_case(parts).width() == 0 }

  if parts.size > 0 { only_perfect_parts_have_no_spread(parts[..parts.size - 1]) }
}

proof fn square_of_a_sum(a: Int, b: Int, sum: Int) {
  require a >= 0 and b >= 0 and sum == a + b
  claim a * a + b * b <= sum * sum
}

// The gap's normal distribution, in microns. It's for estimates and drawings, and decides nothing.
pub data Bell { mean: F64, deviation: F64 }

pub fn bell(parts: [Part]) -> Bell {
  worst = worst_case(parts)
  Bell {
    mean: F64(worst.low + worst.high) / 2.0,
    deviation: F64(squared_spread(parts)).sqrt() / 6.0,
  }
}

// The share of assemblies, from 0 to 1, whose gap is expected to be outside these limits.
pub fn Bell.share_outside(self, limits: Limits) -> F64 {
  @share_beyond(@mean - F64(limits.low)) + @share_beyond(F64(limits.high) - @mean)
}

fn Bell.share_beyond(self, distance: F64) -> F64 {
  if @deviation == 0.0 {
    return if distance < 0.0 { 1.0 } else { 0.0 }
  }

  (distance / (@deviation * 2.0.sqrt())).erfc() / 2.0
}
