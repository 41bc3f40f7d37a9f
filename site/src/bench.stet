// The stack-up that's open, and every way to change it. Each change is saved at once.
import storage
import extra/sortable { Move }
import extra/undo { History }
import widgets/toasts
import ./chain { Chain, Part }
import ./examples
import ./sheet { End, Id, Measure, Sheet }
import ./shelf { Entry, Shelf }
import ./stackup

// Only the area :unsent outlasts a crash. Earlier builds saved in :local, so what they left there
// stands in until the first save.
live saved_earlier = storage.slot("stack-ups", Shelf(examples.fixture))

live saved =
  storage.slot("stack-ups", @saved_earlier.value, area: :unsent, on.outside_change: start_afresh())

task report_unreadable {
  run while @saved.is_unreadable or (@saved.found is none and @saved_earlier.is_unreadable)

  toasts.show(
    "Your saved stack-ups couldn't be read. Their text is still in this browser's storage.",
    kind: :error,
    duration: 0s,
  )
}

// Each tab has a stack-up of its own open, so that two can be compared, and keeps it through a
// reload. Only a new tab starts on the one that was opened last.
live remembered_id = storage.slot<Int?>("open-stack-up", none, area: :session)
var open_id = @remembered_id.value else @saved.value.last_opened

task remember_what_is_open {
  restart on @open_id

  @remembered_id.set(@open_id)
}

// The dimension that the solver is open on.
pub var solving: Id? = none

pub var is_sharing_tolerance = false

// What this tab can undo in each stack-up, and the sheet that those steps have led to.
data Trail { history: History<Sheet> = History.new(), sheet: Sheet = Sheet {} }
var trails = Map<Int, Trail>()

// A run of keys in one field is one step to undo.
type Field = title | name(Id) | measure(Id, Measure) | gap(End) | finest
var typing_in: Field? = none

pub live can_undo = @trails.get(@current_id)?.history.can_undo() else false
pub live can_redo = @trails.get(@current_id)?.history.can_redo() else false

pub live entries = @saved.value.entries
pub live current_id = @saved.value.entry(@open_id).id
pub live current = @saved.value.entry(@open_id).sheet

// These are none while any field can't be read.
pub live ready = stackup.read(@current)
pub live answer = @ready?.answer()

pub fn open(id: Int) {
  @saved.change(it => it.last_opened = id)
  @open_id = id
  start_afresh()
}

pub fn add(sheet: Sheet) { open(@saved.change(it => it.add(sheet))) }

// Following a link a second time doesn't leave a second copy.
pub fn open_or_add(sheet: Sheet) {
  if @entries.first_where(it => it.sheet == sheet) is some(same) {
    open(same.id)
  } else {
    add(sheet)
  }
}

pub fn duplicate() { add(Sheet { ..@current, title: "{@current.name()}, copy" }) }

pub fn delete(id: Int) {
  @saved.change(it => it.delete(id))
  open(@current_id)
}

// Catches up after another stack-up has been opened, or another tab has saved.
fn start_afresh() {
  @open_id = @current_id
  @typing_in = none
  stop_solving()
  stop_sharing_tolerance()

  // Once another tab has changed a sheet, undoing a step here would erase that tab's work.
  on_shelf = @entries
  @trails.retain((id, trail) => on_shelf.has(Entry { id, sheet: trail.sheet }))
}

fn save(sheet: Sheet) {
  id = @current_id
  @saved.change(it => it.save(id, sheet))
  if edit @trails.get(id) is some(trail) { trail.sheet = sheet }
}

fn change(make_change: fn(edit Sheet), field: Field? = none) {
  var changed = copy @current
  make_change(edit changed)
  if changed == @current { return }
  if field is none or field != @typing_in {
    (id, before) = (@current_id, @current)
    @trails.get_or_insert(id, Trail {}).history.record(before)
  }

  @typing_in = field
  save(changed)
}

pub type Travel = undo | redo

pub fn travel(direction: Travel) {
  var sheet = copy @current
  if edit @trails.get(@current_id) is some(trail) {
    if direction == :undo { trail.history.undo(edit sheet) } else { trail.history.redo(edit sheet) }
  }

  @typing_in = none
  if sheet != @current { save(sheet) }
}

pub fn set_title(text: Str) { change(it => it.title = text, field: :title) }

pub fn set_name(id: Id, text: Str) {
  change(it => it.change_row(id, row => row.name = text), field: :name(id))
}

pub fn set_measure(id: Id, measure: Measure, text: Str) {
  change(it => it.change_row(id, row => row.enter(measure, text)), field: :measure(id, measure))
}

pub fn set_gap(end: End, text: Str) { change(it => it.enter_gap(end, text), field: :gap(end)) }

pub fn set_finest(text: Str) { change(it => it.finest_tolerance = text, field: :finest) }

// Shows how the numbers were read, once someone has left a field. It's no step of its own.
pub fn finish_typing() {
  @typing_in = none
  if @current.tidied() != @current { save(@current.tidied()) }
}

pub fn use_limits(id: Id) { change(it => it = it.with_limits_used(id)) }

pub fn flip(id: Id) {
  change(it => it.change_row(id, row => row.direction = row.direction.opposite()))
}

pub fn set_fixed(id: Id, is_fixed: Bool) {
  change(it => it.change_row(id, row => row.is_fixed = is_fixed))
}

pub fn add_row() -> Id? {
  var id: Id? = none
  change(it => id = it.add_row())
  id
}

pub fn remove_row(id: Id) { change(it => it.remove_row(id)) }

pub fn move_row(move: Move<Id>) { change(it => it = it.moved(move)) }

pub fn solve_for(id: Id) { @solving = id }

pub fn stop_solving() { @solving = none }

// Takes one of the solver's proposals.
pub fn accept(id: Id, part: Part) {
  change(it => it = it.with_part(id, part))
  stop_solving()
}

pub fn share_tolerance() {
  stop_solving()
  @is_sharing_tolerance = true
}

pub fn stop_sharing_tolerance() { @is_sharing_tolerance = false }

// Takes a shared tolerance, which has a part for each row.
pub fn accept_all(parts: Chain) {
  change(it => it = it.with_parts(parts))
  stop_sharing_tolerance()
}
