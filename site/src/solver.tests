import ./chain { Direction }
import ./fit { verdict }
import ./samples { closing, fixture, opening }

fn all_but(index: Int) -> Chain { fixture()[..index] + fixture()[index + 1..] }

fn widest_in_fixture(index: Int, required: Required, basis: Basis) -> Solution {
  widest(all_but(index), fixture()[index], required, basis)
}

const roomy = Required { low: 40, high: 250 }

test "a part that closes the gap may grow until the smallest gap, and shrink until the largest" {
  // The worst case is 50 to 230, which leaves 10 microns below and 20 above.
  expect widest_in_fixture(2, roomy, :worst_case) == :found(closing(14_000, 20, 50))
  expect widest_equal(all_but(2), fixture()[2], roomy, :worst_case) == closing(14_000, 20, 20)
}

test "it's the other way about for a part that opens the gap" {
  expect widest_in_fixture(0, roomy, :worst_case) == :found(opening(48_000, 70, 20))
}

test "a statistical fit allows more" {
  // 210 squared, less the others' 3400, is 201.7 squared. The band of 200 centers the gap on 145.
  expect widest_in_fixture(0, roomy, :statistical) == :found(opening(48_000, 125, 75))
}

test "the size moves, where keeping it would take a negative tolerance" {
  // The shim has to be from 3.805 to 3.835, and its size is 3.900.
  required = Required { low: 120, high: 320 }
  expect widest_in_fixture(5, required, :worst_case) == :found(closing(3_820, 15, 15))
  expect widest_equal(all_but(5), fixture()[5], required, :worst_case) is none
}

test "the others may leave exactly nothing, or less" {
  expect widest_in_fixture(5, Required { low: 55, high: 225 }, :worst_case)
    == :found(closing(3_900, 0, 0))
  expect widest_in_fixture(5, Required { low: 55, high: 224 }, :worst_case) == :no_room
}

test "no part is proposed that would have to be shorter than nothing" {
  required = Required { low: 1_001, high: 1_100 }
  expect widest([opening(1_000, 0, 0)], closing(500, 0, 0), required, :worst_case) == :out_of_reach
}

type Small = Int where 0 <= it <= 8

// This tries every pair of limits that the last part could have, and keeps the widest that fits.
fn widest_band_by_trial(others: [Part], required: Required, basis: Basis) -> Int? {
  var best: Int? = none
  for size in 60..=140 {
    for band in 0..=required.high - required.low {
      if basis.accepts(verdict(others + [closing(size, band, 0)], required)) {
        best = max(best else 0, band)
      }
    }
  }

  best
}

test "the solver agrees with trial and error" (
  a: Small,
  b: Small,
  c: Small,
  low: Small,
  room: Small,
  basis: Basis,
) {
  others: Chain = [opening(150, a, b), closing(50, c, 0)]
  required = Required { low, high: low + 2 * room + a % 2 }
  solution = widest(others, closing(100, 3, 3), required, basis)
  band = if solution is :found(part) { some(part.band()) } else { none }
  expect band == widest_band_by_trial(others, required, basis)
}

// Every pair of limits near zero that a part could have, and that fits.
fn limits_by_trial(
  others: [Part],
  direction: Direction,
  required: Required,
  basis: Basis,
) -> List<Limits> {
  var fitting = List<Limits>()
  for high in 0..=40 {
    for band in 0..=required.high - required.low {
      rival = Part { direction, size: high, over: 0, under: band }
      if basis.accepts(verdict(others + [rival], required)) {
        fitting.push(Limits { low: high - band, high })
      }
    }
  }

  fitting
}

test "near zero, the solver agrees with trial and error for solid parts and for offsets" (
  a: Small,
  b: Small,
  low: Small,
  room: Small,
  size: Small,
  under: Small,
  direction: Direction,
  basis: Basis,
) {
  others: Chain = [opening(58, a, 0), closing(50, b, 0)]
  required = Required { low, high: low + 2 * room + a % 2 }
  part = Part { direction, size, over: 1, under }
  allowed = limits_by_trial(others, direction, required, basis)
    .filter(it => it.low >= 0 or size - under < 0)

  solution = widest(others, part, required, basis)
  if allowed.max_by(it => it.width()) is some(best) {
    kept = if best.has(size) { size } else { max(0, (best.low + best.high).floor_div(2)) }
    expect solution
      == :found(Part { direction, size: kept, over: best.high - kept, under: kept - best.low })
  } else {
    expect solution is not :found(_)
  }

  equal = allowed.filter(it => it.low + it.high == 2 * size).map(it => it.high - size).max()
  expect widest_equal(others, part, required, basis)
    == equal.map(it => Part { ..part, over: it, under: it })
}

test "a solid part may be left a size of exactly nothing" {
  required = Required { low: 1_000, high: 1_100 }
  expect widest(
    [opening(1_000, 0, 0)],
    closing(50, 5, 5),
    required,
    each(Basis.worst_case, :statistical),
  ) == :found(closing(0, 0, 0))
}

test "a solid part stops at zero in the widest gap that can be required" {
  required = Required { low: -5_000_000, high: 5_000_000 }

  // That leaves 5.8 m of room, and 5.8² is 4² + 4.2².
  expect widest([closing(0, 2_000_000, 2_000_000)], opening(50, 5, 5), required, :statistical)
    == :found(opening(50, 4_199_950, 50))
}
