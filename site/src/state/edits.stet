// Every way to change the open stack-up. Each change is saved at once, and can be undone.
import extra/sortable { Move }
import ../chain { Chain, Part }
import ../sheet { End, Id, Measure, Sheet }
import ./bench
import ./dialogs
import ./history { Field, Travel }

pub fn set_title(text: Str) { change(it => it.title = text, field: :title) }

pub fn set_name(id: Id, text: Str) {
  change(it => it.change_row(id, row => row.name = text), field: :name(id))
}

pub fn set_measure(id: Id, measure: Measure, text: Str) {
  change(it => it.change_row(id, row => row.enter(measure, text)), field: :measure(id, measure))
}

pub fn set_gap(end: End, text: Str) { change(it => it.enter_gap(end, text), field: :gap(end)) }

pub fn set_finest(text: Str) { change(it => it.finest_tolerance = text, field: :finest) }

// Shows how the numbers were read, once someone has left a field. It's no step of its own.
pub fn finish_typing() {
  history.end_typing()
  if bench.current.tidied() != bench.current { bench.save(bench.current.tidied()) }
}

pub fn use_limits(id: Id) { change(it => it = it.with_limits_used(id)) }

pub fn flip(id: Id) {
  change(it => it.change_row(id, row => row.direction = row.direction.opposite()))
}

pub fn set_fixed(id: Id, is_fixed: Bool) {
  change(it => it.change_row(id, row => row.is_fixed = is_fixed))
}

pub fn add_row() -> Id? {
  var id: Id? = none
  change(it => id = it.add_row())
  id
}

pub fn remove_row(id: Id) { change(it => it.remove_row(id)) }

pub fn move_row(move: Move<Id>) { change(it => it = it.moved(move)) }

// Takes one of the solver's proposals.
pub fn accept(id: Id, part: Part) {
  change(it => it = it.with_part(id, part))
  dialogs.close()
}

// Takes a shared tolerance, which has a part for each row.
pub fn accept_all(parts: Chain) {
  change(it => it = it.with_parts(parts))
  dialogs.close()
}

pub live can_undo = history.can_undo(bench.current_id)
pub live can_redo = history.can_redo(bench.current_id)

pub fn travel(direction: Travel) {
  var sheet = copy bench.current
  history.travel(bench.current_id, direction, edit sheet)
  if sheet != bench.current { bench.save(sheet) }
}

fn change(make_change: fn(edit Sheet), field: Field? = none) {
  var sheet = copy bench.current
  make_change(edit sheet)
  if sheet == bench.current { return }
  history.record(bench.current_id, bench.current, field)
  bench.save(sheet)
}
