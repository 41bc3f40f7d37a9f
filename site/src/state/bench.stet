// The stack-up that's open, and every way to change it. Each change is saved at once.
import storage
import extra/sortable { Move }
import extra/undo { History }
import widgets/toasts
import ../chain { Chain, Part }
import ../examples
import ../old_shelf { OldShelf }
import ../sheet { End, Id, Measure, Sheet }
import ../shelf { Entry, Record, Shelf, id_count }
import ../stackup
import ./dialogs

live changed = storage.records<Record>("changed", on.outside_change: start_afresh())
live linked = storage.records<Record>("linked", on.outside_change: start_afresh())

// Earlier builds saved in :unsent, and the first of them in :local. Neither is written any more.
live earliest = storage.slot("stack-ups", OldShelf(examples.fixture))

live earlier =
  storage.slot("stack-ups", @earliest.value, area: :unsent, on.outside_change: take_in_earlier())

live shelf = Shelf {
  changed: by_id(@changed.all),
  earlier: @earlier.value.entries,
  linked: by_id(@linked.all),
}

fn by_id(records: Map<Text, Record>) -> Map<Int, Record> {
  Map.of(records.values(), it => (it.id, it))
}

pub live is_loading = @changed.is_loading or @linked.is_loading
pub live is_saving_link = not @linked.is_saved and not @linked.has_failed

live has_unreadable_records = @changed.is_unavailable
  or @linked.is_unavailable
  or @changed.unreadable.size + @linked.unreadable.size > 0

live is_earlier_unreadable =
  @earlier.is_unreadable or (@earlier.found is none and @earliest.is_unreadable)

// What an earlier build left unreadable is only reported until the first change.
task report_unreadable {
  run while not @is_loading
    and (@has_unreadable_records or (@is_earlier_unreadable and @changed.all.is_empty()))

  toasts.show(
    "Your saved stack-ups couldn't be read. Their text is still in this browser's storage.",
    kind: :error,
    duration: 0s,
  )
}

// Each tab has a stack-up of its own open, so that two can be compared, and keeps it through a
// reload. Only a new tab starts on the one that was opened last.
live remembered_id = storage.slot<Int?>("open-stack-up", none, area: :session)
live last_opened = storage.slot<Int?>("last-opened", none)
var open_id = @remembered_id.value else @last_opened.value else @earlier.value.last_opened

// The stack-up that a link opened, until another is chosen.
var followed: Entry? = none

task remember_what_is_open {
  restart on @open_id

  @remembered_id.set(@open_id)
}

// What this tab can undo in each stack-up, and the sheet that those steps have led to.
data Trail { history: History<Sheet> = History.new(), sheet: Sheet = Sheet {} }
var trails = Map<Int, Trail>()

// A run of keys in one field is one step to undo.
type Field = title | name(Id) | measure(Id, Measure) | gap(End) | finest
var typing_in: Field? = none

pub live can_undo = @trails.get(@current_id)?.history.can_undo() else false
pub live can_redo = @trails.get(@current_id)?.history.can_redo() else false

live open_entry = @shelf.entry(@open_id)

pub live entries = match @shelf.entries() {
  [] => [@open_entry]
  saved => saved
}

pub live current_id = @open_entry.id
pub live current = @open_entry.sheet

// These are none while any field can't be read.
pub live ready = stackup.read(@current)
pub live answer = @ready?.answer()

pub fn open(id: Int) {
  @last_opened.set(id)
  @open_id = id
  @followed = none
  start_afresh()
}

pub fn add(sheet: Sheet) {
  id = @shelf.unused_id(Random.below(id_count))
  write(id, sheet)
  open(id)
}

// Following a link a second time doesn't leave a second copy.
pub fn follow_link(sheet: Sheet) {
  id = @shelf.id_for_link(sheet)
  if @shelf.sheet(id) is none { @linked.set("{id}", @shelf.record_for(id, sheet)) }
  open(id)
  @followed = Entry { id, sheet }
}

pub fn duplicate() { add(Sheet { ..@current, title: "{@current.name()}, copy" }) }

pub fn delete(id: Int) {
  write(id, none)
  @linked.remove("{id}")

  // The empty sheet that stands in for the last one is saved, or the next one added would oust it.
  if @shelf.entries().is_empty() { write(@current_id, @current) }
  open(@current_id)
}

fn write(id: Int, take sheet: Sheet?) { @changed.set("{id}", @shelf.record_for(id, sheet)) }

// After a crash, what an earlier build saved last comes back a moment after the page opens. A link
// may by then have opened a stack-up that only seemed to be the same.
fn take_in_earlier() {
  if @followed is some(link) and not @shelf.changed.has(link.id) {
    follow_link(link.sheet)
  } else {
    start_afresh()
  }
}

// Catches up after another stack-up has been opened, or another tab has saved.
fn start_afresh() {
  if @is_loading { return }
  @open_id = @current_id
  @typing_in = none
  dialogs.close()

  // Once another tab has changed a sheet, undoing a step here would erase that tab's work.
  on_shelf = @entries
  @trails.retain((id, trail) => on_shelf.has(Entry { id, sheet: trail.sheet }))
}

fn save(sheet: Sheet) {
  id = @current_id
  write(id, sheet)
  if edit @trails.get(id) is some(trail) { trail.sheet = sheet }
}

fn change(make_change: fn(edit Sheet), field: Field? = none) {
  var sheet = copy @current
  make_change(edit sheet)
  if sheet == @current { return }
  if field is none or field != @typing_in {
    (id, before) = (@current_id, @current)
    @trails.get_or_insert(id, Trail {}).history.record(before)
  }

  @typing_in = field
  save(sheet)
}

pub type Travel = undo | redo

pub fn travel(direction: Travel) {
  var sheet = copy @current
  if edit @trails.get(@current_id) is some(trail) {
    if direction == :undo { trail.history.undo(edit sheet) } else { trail.history.redo(edit sheet) }
  }

  @typing_in = none
  if sheet != @current { save(sheet) }
}

pub fn set_title(text: Str) { change(it => it.title = text, field: :title) }

pub fn set_name(id: Id, text: Str) {
  change(it => it.change_row(id, row => row.name = text), field: :name(id))
}

pub fn set_measure(id: Id, measure: Measure, text: Str) {
  change(it => it.change_row(id, row => row.enter(measure, text)), field: :measure(id, measure))
}

pub fn set_gap(end: End, text: Str) { change(it => it.enter_gap(end, text), field: :gap(end)) }

pub fn set_finest(text: Str) { change(it => it.finest_tolerance = text, field: :finest) }

// Shows how the numbers were read, once someone has left a field. It's no step of its own.
pub fn finish_typing() {
  @typing_in = none
  if @current.tidied() != @current { save(@current.tidied()) }
}

pub fn use_limits(id: Id) { change(it => it = it.with_limits_used(id)) }

pub fn flip(id: Id) {
  change(it => it.change_row(id, row => row.direction = row.direction.opposite()))
}

pub fn set_fixed(id: Id, is_fixed: Bool) {
  change(it => it.change_row(id, row => row.is_fixed = is_fixed))
}

pub fn add_row() -> Id? {
  var id: Id? = none
  change(it => id = it.add_row())
  id
}

pub fn remove_row(id: Id) { change(it => it.remove_row(id)) }

pub fn move_row(move: Move<Id>) { change(it => it = it.moved(move)) }

// Takes one of the solver's proposals.
pub fn accept(id: Id, part: Part) {
  change(it => it = it.with_part(id, part))
  dialogs.close()
}

// Takes a shared tolerance, which has a part for each row.
pub fn accept_all(parts: Chain) {
  change(it => it = it.with_parts(parts))
  dialogs.close()
}
