// What typing a drawing's limits, and using them, does to a sheet.
import ./chain { Length, Limits, Part, longest }
import ./typed_limits { read_limits }
import ./millimeters { entry, has_decimals, plain, read_deviation, read_length }
import ./sheet { Id, Row, Sheet }
import ./stackup { read }
import ./wording { callout }

pub proof fn two_limits_are_read_in_either_order(text: Str, first: Length, second: Length) {
  require text == "{entry(first)}/{entry(second)}"
  claim read_limits(text) == Limits { low: min(first, second), high: max(first, second) }

  millimeters.a_length_reads_back(first)
  millimeters.a_length_reads_back(second)
  millimeters.a_length_is_written_plainly(first)
  millimeters.ascii_is_plain(text)
  prove text.cut('/').0 == entry(first) and text.cut('/').1 == entry(second)
}

pub proof fn deviations_are_added_to_the_size(text: Str, size: Length, first: Str, second: Str) {
  require plain(text) == "{entry(size)} {first}/{second}"
  require read_deviation(first) succeeds and read_deviation(second) succeeds
  require first.trim() == first and not first.has('/')

  spec one = size + read_deviation(first)
  spec other = size + read_deviation(second)
  claim (read_limits(text) succeeds) == (0 <= one + other <= 2 * longest)
  claim if read_limits(text) succeeds {
    read_limits(text).low == min(one, other) and read_limits(text).high == max(one, other)
  }

  millimeters.a_length_reads_back(size)
  millimeters.a_length_is_written_plainly(size)
  before = plain(text).cut('/').0
  prove before == "{entry(size)} {first}" and plain(text).cut('/').1 == second
  prove before.trim() == before
  prove before.cut(' ').0 == entry(size) and before.cut(' ').1 == first
}

pub proof fn using_limits_changes_only_three_numbers(sheet: Sheet, id: Id) {
  spec used = sheet.with_limits_used(id)
  claim identical(used, Sheet { ..sheet, rows: used.rows }) and used.rows.size == sheet.rows.size
  claim every i, row in sheet.rows {
    after = used.rows[i]
    after == Row { ..row, size: after.size, over: after.over, under: after.under }
      and if row.id != id or row.part_from_limits() is none { after == row }
  }
}

// The button's label is "Use", and then the callout of the part from the row's limits.
pub proof fn the_row_gets_what_the_button_showed(sheet: Sheet, at: Size, part: Part) {
  require at < sheet.rows.size and sheet.rows[at].part_from_limits() == part

  spec row = sheet.with_limits_used(sheet.rows[at].id).rows[at]
  claim row.part() == part
  claim callout(part)
    == if row.over == row.under {
      "{row.size} ±{row.over}"
    } else {
      "{row.size} +{row.over} −{row.under}"
    }

  millimeters.a_length_is_written_plainly(part.size)
  millimeters.a_length_is_written_plainly(part.over)
  millimeters.a_length_is_written_plainly(part.under)
  millimeters.a_length_reads_back(part.over)
  millimeters.a_length_reads_back(part.under)
  prove row.spells(part)
}

// The harm to rule out: the row allows a part that the drawing doesn't, or leaves out one that it
// does, so that a fit is guaranteed or ruled out by a rounding.
pub proof fn the_row_allows_just_what_the_drawing_does(sheet: Sheet, at: Size, made: Int) {
  require at < sheet.rows.size and sheet.rows[at].part_from_limits() is not none

  spec typed = read_limits(sheet.rows[at].size)
  spec row = sheet.with_limits_used(sheet.rows[at].id).rows[at]
  claim (typed.low <= made <= typed.high)
    == (-read_length(row.under) <= made - read_length(row.size) <= read_length(row.over))
}

// A sheet that has an answer has no button, and Enter finds no limits to use in it.
pub proof fn an_answer_leaves_no_limits_to_use(sheet: Sheet, id: Id) {
  require read(sheet) is not none
  claim every row in sheet.rows { row.part_from_limits() is none }
  claim identical(sheet.with_limits_used(id), sheet)
}
