// Shares the tolerance among the parts that aren't fixed, by tightening or loosening them all in
// proportion. One of them, the adjusted part, may also change its size to bring the gap in.
import ./budget { Basis }
import ./chain { Chain, Finest, Length, Limits, Part, longest }
import ./fit { Answer }
import ./spread { root_rounded_up }
import ./stackup { Dimension, Stackup }

const greatest_percent = 1000

pub type Percentage = Int where 0 <= it <= greatest_percent

// These decide every shared part's tolerance.
pub data Terms { percent: Percentage, finest: Finest }

// A part for each row, in the sheet's order, and the answer that the sheet would then have.
pub data Allocation { percent: Percentage, adjusted_size: Length, parts: Chain, answer: Answer }

// A refusal has the largest finest tolerance that would get an offer, if any would.
pub type Outcome = offered(Allocation) | refused(would_take: Finest?)

pub fn shared_dimensions(stackup: Stackup) -> List<Dimension> {
  stackup.dimensions.filter(it => it.is_shared())
}

// The part to adjust until another is chosen. Ties go by id, so that reordering can't move them.
pub fn largest_shared(stackup: Stackup) -> Dimension? {
  shared_dimensions(stackup).max_by(it => (it.part.size, -it.id))
}

pub fn allocate(stackup: Stackup, adjusted: Dimension, finest: Finest, basis: Basis) -> Outcome {
  require stackup.dimensions.has(adjusted) and adjusted.is_shared()

  // Whatever can be met on some terms can be met on tighter ones, so both searches can halve.
  percent = greatest(0, greatest_percent, it => {
    can_meet(stackup, adjusted, Terms { percent: it, finest }, basis)
  })
    else return :refused(greatest(1, finest, it => {
      can_meet(stackup, adjusted, Terms { percent: 0, finest: it }, basis)
    }))

  terms = Terms { percent, finest }
  sizes = fitting_sizes(stackup, adjusted, terms, basis)
  adjusted_size = adjusted.part.middle().clamp(sizes.low, sizes.high)
  parts = stackup.dimensions.map(it => {
    terms.redrawn(it, if it.id == adjusted.id { adjusted_size } else { it.part.middle() })
  })

  :offered(Allocation {
    percent,
    adjusted_size,
    parts,
    answer: fit.answer(parts, stackup.required),
  })
}

// The greatest number from `least` to `most` that works, given that all below it work too.
fn greatest(least: Size, most: Size, works: fn(Int) -> Bool) -> Int? {
  if not works(least) { return none }
  var working: Int = least, too_much = most + 1
  while too_much - working > 1 {
    middle = (working + too_much) / 2
    if works(middle) { working = middle } else { too_much = middle }
  }

  working
}

// Whether some size of the adjusted part makes the chain fit, with every shared part allowed.
pub fn can_meet(stackup: Stackup, adjusted: Dimension, terms: Terms, basis: Basis) -> Bool {
  stackup.dimensions.all(it => {
    not it.is_shared() or it.id == adjusted.id or terms.sizes(it.part).has(it.part.middle())
  }) and fitting_sizes(stackup, adjusted, terms, basis).width() >= 0
}

// The allowed sizes of the adjusted part that make the chain fit. If none does, the limits cross.
pub fn fitting_sizes(stackup: Stackup, adjusted: Dimension, terms: Terms, basis: Basis) -> Limits {
  width = match basis {
    :worst_case => stackup.dimensions.sum(it => terms.band(it))
    :statistical => root_rounded_up(stackup.dimensions.sum(it => terms.band(it) * terms.band(it)))
  }

  // How far the gap may open from where it is with each shared part at its middle.
  twice_gap = stackup.dimensions.sum(twice_middle_effect)
  least = (2 * stackup.required.low + width - twice_gap).ceil_div(2)
  most = (2 * stackup.required.high - width - twice_gap).floor_div(2)

  (middle, allowed) = (adjusted.part.middle(), terms.sizes(adjusted.part))
  (low, high) = if adjusted.part.direction == :opens { (least, most) } else { (-most, -least) }
  Limits { low: max(middle + low, allowed.low), high: min(middle + high, allowed.high) }
}

// Doubling keeps half a micron whole, since only a shared part's middle is rounded.
pub fn twice_middle_effect(dimension: Dimension) -> Int {
  part = dimension.part
  if dimension.is_shared() { return 2 * part.effect(part.middle()) }
  part.least_effect() + part.most_effect()
}

fn Terms.tolerance(self, part: Part) -> Int { max(@finest, part.band() * @percent / 200) }

// The sizes that a shared part may have. At any less, it could be shorter than nothing.
fn Terms.sizes(self, part: Part) -> Limits { Limits { low: @tolerance(part), high: longest } }

pub fn Terms.band(self, dimension: Dimension) -> Int {
  if dimension.is_shared() { 2 * @tolerance(dimension.part) } else { dimension.part.band() }
}

fn Terms.redrawn(self, dimension: Dimension, size: Int) -> Part {
  if not dimension.is_shared() { return dimension.part }
  tolerance = @tolerance(dimension.part)
  Part { direction: dimension.part.direction, size, over: tolerance, under: tolerance }
}
