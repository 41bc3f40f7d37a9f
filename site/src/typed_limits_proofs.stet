// What typing a drawing's limits, and using them, does to a sheet.
import ./chain { Part }
import ./number_fields { read_limits, read_size, read_tolerance }
import ./sheet { Id, Row, Sheet }
import ./stackup { read }
import ./wording { callout }

pub proof fn using_limits_changes_only_three_numbers(sheet: Sheet, id: Id) {
  spec used = sheet.with_limits_used(id)
  claim identical(used, Sheet { ..sheet, rows: used.rows }) and used.rows.size == sheet.rows.size
  claim every i, row in sheet.rows {
    after = used.rows[i]
    after == Row { ..row, size: after.size, over: after.over, under: after.under }
      and if row.id != id or row.part_from_limits() is none { after == row }
  }
}

// The button's label is "Use", and then the callout of the part from the row's limits.
pub proof fn the_row_gets_what_the_button_showed(sheet: Sheet, at: Size, part: Part) {
  require at < sheet.rows.size and sheet.rows[at].part_from_limits() == part

  spec row = sheet.with_limits_used(sheet.rows[at].id).rows[at]
  claim row.part() == part
  claim callout(part)
    == if row.over == row.under {
      "{row.size} ±{row.over}"
    } else {
      "{row.size} +{row.over} −{row.under}"
    }

  number_fields.a_length_is_written_plainly(part.size)
  number_fields.a_length_is_written_plainly(part.over)
  number_fields.a_length_is_written_plainly(part.under)
  number_fields.a_length_reads_back(part.over)
  number_fields.a_length_reads_back(part.under)
  prove row.spells(part)
}

// The harm to rule out: the row allows a part that the drawing doesn't, or leaves out one that it
// does, so that a fit is guaranteed or ruled out by a rounding.
pub proof fn the_row_allows_just_what_the_drawing_does(sheet: Sheet, at: Size, made: Int) {
  require at < sheet.rows.size and sheet.rows[at].part_from_limits() is not none

  spec typed = read_limits(sheet.rows[at].size)
  spec row = sheet.with_limits_used(sheet.rows[at].id).rows[at]
  claim (typed.low <= made <= typed.high)
    == (-read_tolerance(row.under) <= made - read_size(row.size) <= read_tolerance(row.over))
}

// A sheet that has an answer has no button, and Enter finds no limits to use in it.
pub proof fn an_answer_leaves_no_limits_to_use(sheet: Sheet, id: Id) {
  require read(sheet) is not none
  claim every row in sheet.rows { row.part_from_limits() is none }
  claim identical(sheet.with_limits_used(id), sheet)
}
