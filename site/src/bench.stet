// The stack-up that's open, and every way to change it.
import extra/sortable { Move }
import ./chain { Part }
import ./examples
import ./sheet { End, Id, Measure, Sheet }
import ./stackup

pub var current = examples.fixture

// The dimension that the solver is open on.
pub var solving: Id? = none

// These are none while any field can't be read.
pub live ready = stackup.read(@current)
pub live answer = @ready?.answer()

pub fn set_title(text: Str) { @current.title = text }

pub fn set_name(id: Id, text: Str) { @current.change_row(id, row => row.name = text) }

pub fn set_measure(id: Id, measure: Measure, text: Str) {
  @current.change_row(id, row => row.enter(measure, text))
}

pub fn set_gap(end: End, text: Str) { @current.enter_gap(end, text) }

pub fn flip(id: Id) {
  @current.change_row(
    id,
    row => row.direction = if row.direction == :opens { :closes } else { :opens },
  )
}

pub fn add_row() -> Id? { @current.add_row() }

pub fn remove_row(id: Id) { @current.remove_row(id) }

pub fn move_row(move: Move<Id>) {
  var rows: List<sheet.Row> = @current.rows
  move.apply(edit rows, row => row.id)
  @current.rows = rows
}

pub fn solve_for(id: Id) { @solving = id }

pub fn stop_solving() { @solving = none }

// Takes one of the solver's proposals.
pub fn accept(id: Id, part: Part) {
  @current.change_row(id, row => row.set_part(part))
  stop_solving()
}
