// A chain of dimensions, and the worst that it can do to the gap at its end. Every length is a
// whole number of microns, so nothing here is ever rounded.
import json { Json }

// Ten meters is more than a machine shop measures to the micron, and keeps every sum in range.
pub const longest = 10_000_000

// A size or a tolerance, in microns. It's never negative.
pub type Length = Int where 0 <= it <= longest

// The least ± tolerance that a shop can hold. None can hold zero.
pub type Finest = Int where 1 <= it <= longest

// What a longer part does to the gap. A housing opens it, and whatever sits inside closes it.
pub type Direction = opens | closes
pub Direction is Json

pub fn Direction.opposite(self) -> Direction {
  if self == :opens { :closes } else { :opens }
}

// A part may be made anywhere from `size - under` to `size + over`.
pub data Part { direction: Direction, size: Length, over: Length, under: Length }

// The page has a letter for each of this many parts, from A to AZ.
pub const most_parts = 52

pub type Chain = List<Part> where it.size <= most_parts

// The lengths from `low` to `high`, both included.
pub data Limits { low: Int, high: Int }

pub fn Limits.width(self) -> Int { @high - @low }

pub fn Limits.has(self, length: Int) -> Bool { @low <= length <= @high }

pub fn Limits.is_within(self, outer: Limits) -> Bool { outer.low <= @low and @high <= outer.high }

// The width of the part's tolerance band.
pub fn Part.band(self) -> Int { @over + @under }

// The middle of the part's tolerance band, rounded down.
pub fn Part.middle(self) -> Int { @size - @under + @band() / 2 }

// A solid part can't be shorter than nothing. Any other is an offset, such as runout of 0 ±0.010.
pub fn Part.is_solid(self) -> Bool { @under <= @size }

// What the part adds to the gap when it's made at this size.
pub fn Part.effect(self, size: Int) -> Int {
  if @direction == :opens { size } else { -size }
}

// The size at which the part leaves the least room.
pub fn Part.tightest(self) -> Int {
  if @direction == :opens { @size - @under } else { @size + @over }
}

// The size at which the part leaves the most room.
pub fn Part.loosest(self) -> Int {
  if @direction == :opens { @size + @over } else { @size - @under }
}

pub fn Part.least_effect(self) -> Int { @effect(@tightest()) }

pub fn Part.most_effect(self) -> Int { @effect(@loosest()) }

pub fn Part.nominal_effect(self) -> Int { @effect(@size) }

pub fn nominal_gap(parts: [Part]) -> Int { parts.sum(part => part.nominal_effect()) }

pub fn worst_case(parts: [Part]) -> Limits {
  Limits {
    low: parts.sum(part => part.least_effect()),
    high: parts.sum(part => part.most_effect()),
  }
}

// A build is one real assembly: each part, made at some size that its tolerances allow.
pub spec fn is_build(parts: [Part], sizes: [Int]) -> Bool {
  sizes.size == parts.size
    and every i, part in parts { part.size - part.under <= sizes[i] <= part.size + part.over }
}

// The gap that a feeler gauge would find in a build.
pub spec fn measured_gap(parts: [Part], sizes: [Int]) -> Int {
  if parts.is_empty() or sizes.size != parts.size { return 0 }
  last = parts.size - 1
  before = measured_gap(parts[..last], sizes[..last])
  if parts[last].direction == :opens { before + sizes[last] } else { before - sizes[last] }
}

// The worst case is never too narrow.
pub proof fn no_build_escapes_the_worst_case(parts: [Part], sizes: [Int]) {
  require is_build(parts, sizes)
  claim worst_case(parts).low <= measured_gap(parts, sizes) <= worst_case(parts).high

  if parts.size > 0 {
    no_build_escapes_the_worst_case(parts[..parts.size - 1], sizes[..parts.size - 1])
  }
}

// Nor is it a micron too wide, since a real build lands on each of its limits.
pub proof fn builds_reach_the_worst_case(parts: [Part]) {
  spec tightest = parts.map(part => part.tightest())
  spec loosest = parts.map(part => part.loosest())
  claim is_build(parts, tightest) and measured_gap(parts, tightest) == worst_case(parts).low
  claim is_build(parts, loosest) and measured_gap(parts, loosest) == worst_case(parts).high

  if parts.size > 0 { builds_reach_the_worst_case(parts[..parts.size - 1]) }
}

// A build that leaves this gap. The last part takes up as much of it as the others can't.
pub spec fn build_with_gap(parts: [Part], gap: Int) -> [Int] {
  last = parts.last() else return []
  rest = parts[..parts.size - 1]
  effect = max(last.least_effect(), gap - rest.sum(part => part.most_effect()))
  build_with_gap(rest, gap - effect) + [if last.direction == :opens { effect } else { -effect }]
}

// The worst case has no holes, so a required gap that overlaps it can be met.
pub proof fn builds_reach_every_gap_between(parts: [Part], gap: Int) {
  require parts.sum(part => part.least_effect()) <= gap <= parts.sum(part => part.most_effect())

  spec sizes = build_with_gap(parts, gap)
  claim is_build(parts, sizes) and measured_gap(parts, sizes) == gap

  last = parts.last() else return
  rest = parts[..parts.size - 1]
  effect = max(last.least_effect(), gap - rest.sum(part => part.most_effect()))
  builds_reach_every_gap_between(rest, gap - effect)
}

// The nominal gap is what a gauge would find if every part were made at exactly its size.
pub proof fn perfect_parts_leave_the_nominal_gap(parts: [Part]) {
  spec sizes = parts.map(part => Int(part.size))
  claim is_build(parts, sizes) and measured_gap(parts, sizes) == nominal_gap(parts)
  claim worst_case(parts).has(nominal_gap(parts))

  if parts.size > 0 { perfect_parts_leave_the_nominal_gap(parts[..parts.size - 1]) }
}
