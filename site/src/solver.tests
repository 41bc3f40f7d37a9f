import ./fit { verdict }
import ./samples { closing, fixture, opening }

fn all_but(index: Int) -> Chain { fixture()[..index] + fixture()[index + 1..] }

fn widest_in_fixture(index: Int, required: Required, basis: Basis) -> Solution {
  widest(all_but(index), fixture()[index], required, basis)
}

const roomy = Required { low: 40, high: 250 }

test "a part that closes the gap may grow until the smallest gap, and shrink until the largest" {
  // The worst case is 50 to 230, which leaves 10 microns below and 20 above.
  expect widest_in_fixture(2, roomy, :worst_case) == :found(closing(14_000, 20, 50))
  expect widest_equal(all_but(2), fixture()[2], roomy, :worst_case) == closing(14_000, 20, 20)
}

test "it's the other way about for a part that opens the gap" {
  expect widest_in_fixture(0, roomy, :worst_case) == :found(opening(48_000, 70, 20))
}

test "a statistical fit allows more" {
  // 210 squared, less the others' 3400, is 201.7 squared. The band of 200 centers the gap on 145.
  expect widest_in_fixture(0, roomy, :statistical) == :found(opening(48_000, 125, 75))
}

test "the size moves, where keeping it would take a negative tolerance" {
  // The shim has to be from 3.805 to 3.835, and its size is 3.900.
  required = Required { low: 120, high: 320 }
  expect widest_in_fixture(5, required, :worst_case) == :found(closing(3_820, 15, 15))
  expect widest_equal(all_but(5), fixture()[5], required, :worst_case) is none
}

test "the others may leave exactly nothing, or less" {
  expect widest_in_fixture(5, Required { low: 55, high: 225 }, :worst_case)
    == :found(closing(3_900, 0, 0))
  expect widest_in_fixture(5, Required { low: 55, high: 224 }, :worst_case) == :no_room
}

test "no part is proposed that would have to be shorter than nothing" {
  required = Required { low: 1_001, high: 1_100 }
  expect widest([opening(1_000, 0, 0)], closing(500, 0, 0), required, :worst_case) == :out_of_reach
}

type Small = Int where 0 <= it <= 8

// This tries every pair of limits that the last part could have, and keeps the widest that fits.
fn widest_band_by_trial(others: [Part], required: Required, basis: Basis) -> Int? {
  var best: Int? = none
  for size in 60..=140 {
    for band in 0..=required.high - required.low {
      if basis.accepts(verdict(others + [closing(size, band, 0)], required)) {
        best = max(best else 0, band)
      }
    }
  }

  best
}

test "the solver agrees with trial and error" (
  a: Small,
  b: Small,
  c: Small,
  low: Small,
  room: Small,
  basis: Basis,
) {
  others: Chain = [opening(150, a, b), closing(50, c, 0)]
  required = Required { low, high: low + 2 * room + a % 2 }
  solution = widest(others, closing(100, 3, 3), required, basis)
  band = if solution is :found(part) { some(part.band()) } else { none }
  expect band == widest_band_by_trial(others, required, basis)
}
