// What the rest of a chain leaves for one of its parts.
import ./chain { Chain, Length, Limits, Part, worst_case }
import ./fit { Required, Verdict, verdict }
import ./spread { spread_is_within, squared_spread }

// What it takes to count as fitting: every build, or only the likely spread.
pub type Basis = worst_case | statistical

pub fn Basis.accepts(self, verdict: Verdict) -> Bool {
  verdict == :guaranteed or (self == :statistical and verdict == :likely)
}

pub data Budget {
  // How far the gap may vary.
  room: Length,
  // How far the other parts vary in the worst case, and the square of their likely spread.
  used: Size,
  used_squared: Size,
  // Twice the effect on the gap that would center it. Doubling keeps half a micron whole.
  twice_ideal: Int,
}

pub fn budget_for(others: Chain, required: Required) -> Budget {
  claim never panics

  worst = worst_case(others)
  Budget {
    room: required.high - required.low,
    used: worst.high - worst.low,
    used_squared: squared_spread(others),
    twice_ideal: required.low + required.high - worst.low - worst.high,
  }
}

// The widest band that fits, if the part's effect on the gap is centered on half of `twice_middle`.
pub fn Budget.widest_band(self, twice_middle: Int, basis: Basis) -> Length? {
  claim every band: Size {
    @allows(twice_middle, band, basis) == (result is some(widest) and band <= widest)
  }

  room = @room - (twice_middle - @twice_ideal).abs()
  if room < 0 { return none }
  match basis {
    :worst_case if room >= @used => room - @used
    :statistical if room * room >= @used_squared => (room * room - @used_squared).isqrt()
    else => none
  }
}

// The least and the most that the part may add to the gap. The widest band is one that centers it.
pub fn Budget.widest_effects(self, basis: Basis) -> Limits? {
  claim if result is some(best) {
    0 <= best.high - best.low <= @room
      and @allows(best.low + best.high, best.high - best.low, basis)
  }

  widest = try @widest_band(@twice_ideal, basis)

  // Both ends have to be whole microns, which may cost one micron of width.
  band = widest - (@twice_ideal - widest).floor_mod(2)
  if band < 0 { return none }
  Limits { low: (@twice_ideal - band) / 2, high: (@twice_ideal + band) / 2 }
}

// Each half micron that the gap is off center costs a micron of room.
spec fn Budget.room_at(self, twice_middle: Int) -> Int {
  @room - max(twice_middle - @twice_ideal, @twice_ideal - twice_middle)
}

pub spec fn Budget.allows(self, twice_middle: Int, band: Int, basis: Basis) -> Bool {
  room = @room_at(twice_middle)
  match basis {
    :worst_case => @used + band <= room
    :statistical => room >= 0 and @used_squared + band * band <= room * room
  }
}

pub spec fn Budget.allows_part(self, part: Part, basis: Basis) -> Bool {
  @allows(part.least_effect() + part.most_effect(), part.band(), basis)
}

// A part that's off center can be widened on its short side until it's centered, and still fits.
pub proof fn centering_never_hurts(budget: Budget, twice_middle: Int, band: Int, basis: Basis) {
  require band >= 0 and budget.allows(twice_middle, band, basis)

  spec offset = max(twice_middle - budget.twice_ideal, budget.twice_ideal - twice_middle)
  claim budget.allows(budget.twice_ideal, band + offset, basis)
}

// Whether `whole` is the other parts and this one, in any order.
pub spec fn is_joined(others: [Part], part: Part, whole: [Part]) -> Bool {
  is_permutation(whole, others + [part])
}

pub proof fn budget_agrees_with_verdict(
  others: Chain,
  part: Part,
  whole: Chain,
  required: Required,
) {
  require is_joined(others, part, whole)

  spec budget = budget_for(others, required)
  claim budget.allows_part(part, :worst_case) == (verdict(whole, required) == :guaranteed)
  claim budget.allows_part(part, :statistical)
    == (verdict(whole, required) is :guaranteed | :likely)

  budget_agrees_with_spread(others, part, whole, required)
}

proof fn budget_agrees_with_spread(others: Chain, part: Part, whole: Chain, required: Required) {
  require is_joined(others, part, whole)

  spec budget = budget_for(others, required)
  claim budget.allows_part(part, :worst_case) == worst_case(whole).is_within(required.limits())
  claim budget.allows_part(part, :statistical) == spread_is_within(whole, required.limits())

  prove worst_case(whole).low == worst_case(others).low + part.least_effect()
  prove worst_case(whole).high == worst_case(others).high + part.most_effect()
  prove squared_spread(whole) == budget.used_squared + part.band() * part.band()
  spec twice_middle = worst_case(whole).low + worst_case(whole).high
  prove budget.room_at(part.least_effect() + part.most_effect())
    == min(twice_middle - 2 * required.low, 2 * required.high - twice_middle)
}
