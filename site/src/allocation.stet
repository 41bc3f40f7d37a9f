// Shares the tolerance among the parts that aren't fixed, by tightening or loosening them all in
// proportion. One of them, the adjusted part, may also change its size to bring the gap in.
import ./budget { Basis }
import ./chain { Chain, Finest, Length, Limits, Part, longest }
import ./fit { Answer }
import ./spread { root_rounded_up }
import ./stackup { Dimension, Stackup }

const greatest_percent = 1000

pub type Percentage = Int where 0 <= it <= greatest_percent

// These decide every shared part's tolerance.
pub data Terms { percent: Percentage, finest: Finest }

// A part for each row, in the sheet's order, and the answer that the sheet would then have.
pub data Allocation { percent: Percentage, adjusted_size: Length, parts: Chain, answer: Answer }

// A refusal has the largest finest tolerance that would get an offer, if any would.
pub type Outcome = offered(Allocation) | refused(would_take: Finest?)

pub fn shared_dimensions(stackup: Stackup) -> List<Dimension> {
  stackup.dimensions.filter(it => it.is_shared())
}

// The part to adjust until another is chosen. Ties go by id, so that reordering can't move them.
pub fn largest_shared(stackup: Stackup) -> Dimension? {
  claim (result is none) == not stackup.dimensions.any(it => it.is_shared())
  claim if result is some(largest) {
    stackup.dimensions.has(largest) and largest.is_shared() and every other in stackup.dimensions {
      if other.is_shared() {
        other.part.size < largest.part.size
          or (other.part.size == largest.part.size and other.id >= largest.id)
      }
    }
  }

  shared_dimensions(stackup).max_by(it => (it.part.size, -it.id))
}

pub fn allocate(stackup: Stackup, adjusted: Dimension, finest: Finest, basis: Basis) -> Outcome {
  require stackup.dimensions.has(adjusted) and adjusted.is_shared()
  claim never panics
  claim every percent: Percentage {
    can_meet(stackup, adjusted, Terms { percent, finest }, basis)
      == (result is :offered(found) and percent <= found.percent)
  }

  claim if result is :refused(would_take) {
    every finer: Finest {
      can_meet(stackup, adjusted, Terms { percent: 0, finest: finer }, basis)
        == (would_take is some(largest) and finer <= largest)
    }
  }

  claim if result is :offered(found) {
    identical(
      found,
      allocation_on(stackup, adjusted, Terms { percent: found.percent, finest }, basis),
    )
  }

  // Whatever can be met on some terms can be met on tighter ones, so both searches can halve.
  prove every loose: Terms {
    every tight: Terms {
      if tight.is_within(loose) and can_meet(stackup, adjusted, loose, basis) {
        can_meet(stackup, adjusted, tight, basis)
      }
    }
  } by {
    tighter_terms_can_be_met(stackup, adjusted, loose, tight, basis)
  }

  best = greatest(0, greatest_percent, percent => {
    can_meet(stackup, adjusted, Terms { percent, finest }, basis)
  })

  if best is some(percent) {
    return :offered(allocation_on(stackup, adjusted, Terms { percent, finest }, basis))
  }

  :refused(greatest(1, finest, finer => {
    can_meet(stackup, adjusted, Terms { percent: 0, finest: finer }, basis)
  }))
}

pub fn allocation_on(
  stackup: Stackup,
  adjusted: Dimension,
  terms: Terms,
  basis: Basis,
) -> Allocation {
  proved require can_meet(stackup, adjusted, terms, basis)
  proved require stackup.dimensions.has(adjusted)
  claim never panics

  sizes = fitting_sizes(stackup, adjusted, terms, basis)
  adjusted_size = adjusted.part.middle().clamp(sizes.low, sizes.high)
  parts = stackup.dimensions.map(it => {
    terms.part_for(it, if it.id == adjusted.id { adjusted_size } else { it.part.middle() })
  })

  answer = fit.answer(parts, stackup.required)
  Allocation { percent: terms.percent, adjusted_size, parts, answer }
}

// The greatest number from `least` to `most` that works, given that all below it work too.
fn greatest(least: Size, most: Size, works: fn(Int) -> Bool) -> Int? {
  proved require least <= most
  claim terminates
  claim (result is none) == not works(least)
  claim if result is some(found) {
    least <= found <= most and works(found) and (found == most or not works(found + 1))
  }

  if not works(least) { return none }
  var working: Int = least, too_much = most + 1
  while too_much - working > 1 {
    invariant least <= working < too_much <= most + 1 and works(working)
    invariant too_much == most + 1 or not works(too_much)

    middle = (working + too_much) / 2
    if works(middle) { working = middle } else { too_much = middle }
  }

  working
}

// Whether some size of the adjusted part makes the chain fit, with every shared part allowed.
pub fn can_meet(stackup: Stackup, adjusted: Dimension, terms: Terms, basis: Basis) -> Bool {
  stackup.dimensions.all(it => {
    not it.is_shared() or it.id == adjusted.id or terms.sizes(it.part).has(it.part.middle())
  }) and fitting_sizes(stackup, adjusted, terms, basis).width() >= 0
}

// The allowed sizes of the adjusted part that make the chain fit. If none does, the limits cross.
pub fn fitting_sizes(stackup: Stackup, adjusted: Dimension, terms: Terms, basis: Basis) -> Limits {
  claim never panics

  // How far the gap may open from where it is with each shared part at its middle.
  width = terms.width(stackup.dimensions, basis)
  twice_gap = stackup.dimensions.sum(twice_middle_effect)
  least = (2 * stackup.required.low + width - twice_gap).ceil_div(2)
  most = (2 * stackup.required.high - width - twice_gap).floor_div(2)

  (middle, allowed) = (adjusted.part.middle(), terms.sizes(adjusted.part))
  (low, high) = if adjusted.part.direction == :opens { (least, most) } else { (-most, -least) }
  Limits { low: max(middle + low, allowed.low), high: min(middle + high, allowed.high) }
}

// Doubling keeps half a micron whole, since only a shared part's middle is rounded.
pub fn twice_middle_effect(dimension: Dimension) -> Int {
  part = dimension.part
  if dimension.is_shared() { return 2 * part.effect(part.middle()) }
  part.least_effect() + part.most_effect()
}

fn Terms.tolerance(self, part: Part) -> Int { max(@finest, part.band() * @percent / 200) }

// The sizes that a shared part may have. At any less, it could be shorter than nothing.
fn Terms.sizes(self, part: Part) -> Limits { Limits { low: @tolerance(part), high: longest } }

pub fn Terms.band(self, dimension: Dimension) -> Int {
  if dimension.is_shared() { 2 * @tolerance(dimension.part) } else { dimension.part.band() }
}

// How far the gap would vary, in whole microns.
pub fn Terms.width(self, dimensions: [Dimension], basis: Basis) -> Int {
  match basis {
    :worst_case => dimensions.sum(it => @band(it))
    :statistical => root_rounded_up(dimensions.sum(it => @band(it) * @band(it)))
  }
}

fn Terms.part_for(self, dimension: Dimension, size: Int) -> Part {
  if not dimension.is_shared() { return dimension.part }
  tolerance = @tolerance(dimension.part)
  Part { direction: dimension.part.direction, size, over: tolerance, under: tolerance }
}

pub spec fn Terms.is_within(self, loose: Terms) -> Bool {
  @percent <= loose.percent and @finest <= loose.finest
}

pub proof fn tighter_terms_can_be_met(
  stackup: Stackup,
  adjusted: Dimension,
  loose: Terms,
  tight: Terms,
  basis: Basis,
) {
  require tight.is_within(loose) and can_meet(stackup, adjusted, loose, basis)
  claim can_meet(stackup, adjusted, tight, basis)

  spec all = stackup.dimensions
  prove every part: Part { tight.tolerance(part) <= loose.tolerance(part) }
  sum_le(all, it => tight.band(it), it => loose.band(it))
  sum_le(all, it => tight.band(it) * tight.band(it), it => loose.band(it) * loose.band(it))
  prove tight.width(all, basis) <= loose.width(all, basis)
}
