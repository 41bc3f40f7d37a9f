// What a change to the sheet does to the answer. These start from the fields as they're typed.
import ./allocation { Terms, allocate, can_meet, fitting_sizes, largest_shared }
import ./budget { Basis }
import ./chain { Finest, Part }
import ./fit
import ./number_fields { read_gap, read_size, read_tolerance }
import ./proposal { solve }
import ./ranking
import ./sheet { Row, Sheet }
import ./solver_proofs
import ./stackup { Dimension, Stackup, read }

// The harm to rule out: the answer is exact, but for numbers other than those that were typed, as
// when over is read as under. This names the fields, and so trusts none of the sheet's methods.
pub proof fn the_answer_is_for_what_was_typed(sheet: Sheet, stackup: Stackup) {
  require read(sheet) == stackup
  claim read_gap(sheet.smallest_gap) == stackup.required.low
    and read_gap(sheet.largest_gap) == stackup.required.high
  claim every i, row in sheet.rows {
    part = stackup.dimensions[i].part
    part.direction == row.direction
      and read_size(row.size) == part.size
      and read_tolerance(row.over) == part.over
      and read_tolerance(row.under) == part.under
  }
}

// Nor is an answer withheld from a sheet whose fields can all be read.
pub proof fn a_filled_in_sheet_has_an_answer(sheet: Sheet) {
  require sheet.rows.size > 0
  require every row in sheet.rows {
    read_size(row.size) succeeds
      and read_tolerance(row.over) succeeds
      and read_tolerance(row.under) succeeds
  }

  require read_gap(sheet.smallest_gap) succeeds and read_gap(sheet.largest_gap) succeeds
  require read_gap(sheet.smallest_gap) <= read_gap(sheet.largest_gap)
  claim read(sheet) is not none
}

// Leaving a field rewrites every number. That never changes the stack-up that they're read as, from
// which every figure comes, and it neither makes an answer appear nor takes one away.
pub proof fn tidying_never_changes_the_answer(sheet: Sheet) {
  claim read(sheet.tidied()) == read(sheet)
}

// `Sheet.moved` claims that it only reorders a sheet, so the next four cover any run of moves.
pub proof fn order_never_decides_whether_there_is_an_answer(moved: Sheet, sheet: Sheet) {
  require moved.is_reordered_from(sheet)
  claim (read(moved) is none) == (read(sheet) is none)
}

pub proof fn order_never_changes_the_figures(
  moved: Sheet,
  sheet: Sheet,
  after: Stackup,
  before: Stackup,
) {
  require moved.is_reordered_from(sheet) and read(moved) == after and read(sheet) == before
  claim identical(after.answer(), before.answer())
  claim identical(after.ranking(), before.ranking())

  the_dimensions_are_only_reordered(moved, sheet, after, before)
  fit.order_never_changes_the_answer(after.parts(), before.parts(), before.required)
  ranking.order_never_changes_the_ranking(after.bands(), before.bands())
}

pub proof fn order_never_changes_the_solver(
  moved: Sheet,
  sheet: Sheet,
  after: Stackup,
  before: Stackup,
  dimension: Dimension,
  basis: Basis,
) {
  require moved.is_reordered_from(sheet) and read(moved) == after and read(sheet) == before
  require before.dimensions.has(dimension)
  claim after.dimension(dimension.id) == dimension
  claim identical(solve(after, dimension, basis), solve(before, dimension, basis))

  the_dimensions_are_only_reordered(moved, sheet, after, before)
  spec others = before.parts_except(dimension.id)
  spec reordered = after.parts_except(dimension.id)
  prove is_permutation(others, reordered)
  solver_proofs.order_never_changes_a_proposal(
    others, reordered, dimension.part, before.required, basis,
  )
  if solve(before, dimension, basis) is :proposed(found) {
    fit.order_never_changes_the_answer(
      others + [found.first.part],
      reordered + [found.first.part],
      before.required,
    )
    if found.equal is some(equal) {
      fit.order_never_changes_the_answer(
        others + [equal.part],
        reordered + [equal.part],
        before.required,
      )
    }
  }
}

pub proof fn order_never_changes_the_sharing(
  moved: Sheet,
  sheet: Sheet,
  after: Stackup,
  before: Stackup,
  adjusted: Dimension,
  finest: Finest,
  basis: Basis,
) {
  require moved.is_reordered_from(sheet) and read(moved) == after and read(sheet) == before
  require before.dimensions.has(adjusted) and adjusted.is_shared()
  claim largest_shared(after) == largest_shared(before) and after.dimensions.has(adjusted)
  claim match allocate(before, adjusted, finest, basis) {
    :refused(would_take) =>
      identical(allocate(after, adjusted, finest, basis), :refused(would_take))
    :offered(first) => allocate(after, adjusted, finest, basis) is :offered(second)
      and identical(second.answer, first.answer)
      and second.adjusted_size == first.adjusted_size
      and every i, row in before.dimensions {
        every j, other in after.dimensions {
          if other.id == row.id { second.parts[j] == first.parts[i] }
        }
      }
  }

  the_dimensions_are_only_reordered(moved, sheet, after, before)
  prove every terms: Terms {
    fitting_sizes(after, adjusted, terms, basis) == fitting_sizes(before, adjusted, terms, basis)
      and can_meet(after, adjusted, terms, basis) == can_meet(before, adjusted, terms, basis)
  }

  if allocate(before, adjusted, finest, basis) is :offered(first)
      and allocate(after, adjusted, finest, basis) is :offered(second) {
    prove second.percent == first.percent
    prove is_permutation(second.parts, first.parts)
    fit.order_never_changes_the_answer(second.parts, first.parts, before.required)
  }
}

// Only sharing looks at the marks and at the finest tolerance, even if that's a mistake.
pub proof fn marks_change_neither_the_answer_nor_the_solver(
  marked: Sheet,
  sheet: Sheet,
  before: Stackup,
  at: Size,
  basis: Basis,
) {
  require marked.smallest_gap == sheet.smallest_gap and marked.largest_gap == sheet.largest_gap
  require marked.rows.size == sheet.rows.size and every i, row in sheet.rows {
    marked.rows[i] == Row { ..row, is_fixed: marked.rows[i].is_fixed }
  }

  require read(sheet) == before and at < sheet.rows.size
  claim read(marked) is some(after)
    and identical(after.answer(), before.answer())
    and identical(
      solve(after, after.dimensions[at], basis),
      solve(before, before.dimensions[at], basis),
    )

  after = read(marked) else return
  prove after.parts() == before.parts()
}

proof fn the_dimensions_are_only_reordered(
  moved: Sheet,
  sheet: Sheet,
  after: Stackup,
  before: Stackup,
) {
  require moved.is_reordered_from(sheet) and read(moved) == after and read(sheet) == before
  claim is_permutation(after.dimensions, before.dimensions) and after.required == before.required

  prove after.dimensions == moved.rows.map(dimension_of)

  // Each dimension comes from its own row alone, wherever that stands.
  prove before.dimensions == sheet.rows.map(dimension_of)

  permutation_map(moved.rows, sheet.rows, dimension_of)
}

// This is only used on rows that can be read.
spec fn dimension_of(row: Row) -> Dimension {
  part = row.part() else Part { direction: :opens, size: 0, over: 0, under: 0 }
  Dimension { id: row.id, title: row.title(), part, is_fixed: row.is_fixed }
}
