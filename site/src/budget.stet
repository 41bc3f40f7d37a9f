// What the rest of a chain leaves for one of its parts.
import ./chain { Chain, Direction, Length, Limits, Part, worst_case }
import ./fit { Required, Verdict, verdict }
import ./spread { spread_is_within, squared_spread }

// What it takes to count as fitting: every build, or only the likely spread.
pub type Basis = worst_case | statistical

pub fn Basis.accepts(self, verdict: Verdict) -> Bool {
  verdict == :guaranteed or (self == :statistical and verdict == :likely)
}

pub data Budget {
  // How far the gap may vary.
  room: Length,
  // How far the other parts vary in the worst case, and the square of their likely spread.
  used: Size,
  used_squared: Size,
  // Twice the effect on the gap that would center it. Doubling keeps half a micron whole.
  twice_ideal: Int,
}

pub fn budget_for(others: Chain, required: Required) -> Budget {
  claim never panics

  worst = worst_case(others)
  Budget {
    room: required.high - required.low,
    used: worst.high - worst.low,
    used_squared: squared_spread(others),
    twice_ideal: required.low + required.high - worst.low - worst.high,
  }
}

// The widest band that fits, if the part's effect on the gap is centered on half of `twice_middle`.
pub fn Budget.widest_band(self, twice_middle: Int, basis: Basis) -> Length? {
  claim every band: Size {
    @allows(twice_middle, band, basis) == (result is some(widest) and band <= widest)
  }

  room = @room - (twice_middle - @twice_ideal).abs()
  if room < 0 { return none }
  match basis {
    :worst_case if room >= @used => room - @used
    :statistical if room * room >= @used_squared => (room * room - @used_squared).isqrt()
    else => none
  }
}

// The least and the most that the part may add to the gap. The widest band is one that centers it.
pub fn Budget.widest_effects(self, basis: Basis) -> Limits? {
  claim if result is some(best) {
    0 <= best.high - best.low <= @room
      and @allows(best.low + best.high, best.high - best.low, basis)
  }

  widest = try @widest_band(@twice_ideal, basis)

  // Both ends have to be whole microns, which may cost one micron of width.
  band = widest - (@twice_ideal - widest).floor_mod(2)
  if band < 0 { return none }
  Limits { low: (@twice_ideal - band) / 2, high: (@twice_ideal + band) / 2 }
}

// Twice the size that would center the gap, for a part that faces this way.
pub fn Budget.twice_ideal_size(self, direction: Direction) -> Int {
  if direction == :opens { @twice_ideal } else { -@twice_ideal }
}

// The widest band that fits if it starts at a size of zero. It's for a part whose centered band
// would go below zero, so this one's middle is at or above the ideal size.
pub fn Budget.widest_band_from_zero(self, direction: Direction, basis: Basis) -> Length? {
  proved require @twice_ideal_size(direction) <= @room
  claim every band: Size {
    if band >= @twice_ideal_size(direction) {
      @allows_sizes(direction, 0, band, basis) == (result is some(widest) and band <= widest)
    }
  }

  // Each micron of band also moves its middle, which leaves `reach - band` of room.
  reach = @room + @twice_ideal_size(direction)
  if reach < 0 { return none }
  match basis {
    :worst_case if reach >= @used => (reach - @used) / 2
    :statistical if reach * reach >= @used_squared => if reach == 0 {
      0
    } else {
      (reach * reach - @used_squared) / (2 * reach)
    }
    else => none
  }
}

// Each half micron that the gap is off center costs a micron of room.
spec fn Budget.room_at(self, twice_middle: Int) -> Int {
  @room - max(twice_middle - @twice_ideal, @twice_ideal - twice_middle)
}

pub spec fn Budget.allows(self, twice_middle: Int, band: Int, basis: Basis) -> Bool {
  room = @room_at(twice_middle)
  match basis {
    :worst_case => @used + band <= room
    :statistical => room >= 0 and @used_squared + band * band <= room * room
  }
}

pub spec fn Budget.allows_sizes(
  self,
  direction: Direction,
  low: Int,
  high: Int,
  basis: Basis,
) -> Bool {
  @allows(if direction == :opens { low + high } else { -(low + high) }, high - low, basis)
}

pub spec fn Budget.allows_part(self, part: Part, basis: Basis) -> Bool {
  @allows(part.least_effect() + part.most_effect(), part.band(), basis)
}

// A part that's off center can be widened on its short side until it's centered, and still fits.
pub proof fn centering_never_hurts(budget: Budget, twice_middle: Int, band: Int, basis: Basis) {
  require band >= 0 and budget.allows(twice_middle, band, basis)

  spec offset = max(twice_middle - budget.twice_ideal, budget.twice_ideal - twice_middle)
  claim budget.allows(budget.twice_ideal, band + offset, basis)
}

// Whether the widest band of all has a lower limit below zero.
pub spec fn Budget.goes_below_zero(self, direction: Direction, basis: Basis) -> Bool {
  @widest_effects(basis) is some(best) and best.width() > @twice_ideal_size(direction)
}

pub proof fn the_band_from_zero_fits(budget: Budget, direction: Direction, basis: Basis) {
  require budget.goes_below_zero(direction, basis)

  spec centered = budget.twice_ideal_size(direction)
  claim if budget.widest_band_from_zero(direction, basis) is some(band) {
    band >= centered and budget.allows_sizes(direction, 0, band, basis)
  } else {
    centered < 0
  }

  // A centered band that starts at zero is narrower than the widest of all.
  prove centered < 0 or budget.allows_sizes(direction, 0, centered, basis)
}

// A band gains nothing by starting above zero, since a lower start brings it nearer the center.
pub proof fn the_band_from_zero_takes_in_any_other(
  budget: Budget,
  direction: Direction,
  low: Size,
  high: Size,
  basis: Basis,
) {
  require budget.goes_below_zero(direction, basis)
  require low <= high and budget.allows_sizes(direction, low, high, basis)
  claim budget.widest_band_from_zero(direction, basis) is some(band) and high <= band

  the_band_from_zero_fits(budget, direction, basis)
  if high < budget.twice_ideal_size(direction) { return }
  if direction == :opens {
    room_gained_can_be_spent(budget, low + high, high - low, high, high, basis)
  } else {
    room_gained_can_be_spent(budget, -(low + high), high - low, -high, high, basis)
  }
}

// A band that moves toward the center may grow by as much room as that gains.
proof fn room_gained_can_be_spent(
  budget: Budget,
  twice_middle: Int,
  band: Int,
  moved_to: Int,
  wider: Int,
  basis: Basis,
) {
  require 0 <= band <= wider and budget.allows(twice_middle, band, basis)
  require wider - band == budget.room_at(moved_to) - budget.room_at(twice_middle)
  claim budget.allows(moved_to, wider, basis)
}

// Whether `whole` is the other parts and this one, in any order.
pub spec fn is_joined(others: [Part], part: Part, whole: [Part]) -> Bool {
  is_permutation(whole, others + [part])
}

pub proof fn budget_agrees_with_verdict(
  others: Chain,
  part: Part,
  whole: Chain,
  required: Required,
) {
  require is_joined(others, part, whole)

  spec budget = budget_for(others, required)
  claim budget.allows_part(part, :worst_case) == (verdict(whole, required) == :guaranteed)
  claim budget.allows_part(part, :statistical)
    == (verdict(whole, required) is :guaranteed | :likely)

  budget_agrees_with_spread(others, part, whole, required)
}

proof fn budget_agrees_with_spread(others: Chain, part: Part, whole: Chain, required: Required) {
  require is_joined(others, part, whole)

  spec budget = budget_for(others, required)
  claim budget.allows_part(part, :worst_case) == worst_case(whole).is_within(required.limits())
  claim budget.allows_part(part, :statistical) == spread_is_within(whole, required.limits())

  prove worst_case(whole).low == worst_case(others).low + part.least_effect()
  prove worst_case(whole).high == worst_case(others).high + part.most_effect()
  prove squared_spread(whole) == budget.used_squared + part.band() * part.band()
  spec twice_middle = worst_case(whole).low + worst_case(whole).high
  prove budget.room_at(part.least_effect() + part.most_effect())
    == min(twice_middle - 2 * required.low, 2 * required.high - twice_middle)
}
