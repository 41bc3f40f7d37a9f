// The saved stack-ups, and which of them this tab has open.
import storage
import widgets/toasts
import ../examples
import ../old_shelf { OldShelf }
import ../sheet { Sheet }
import ../shelf { Entry, Record, Shelf, id_count }
import ../stackup
import ./dialogs
import ./history

live changed = storage.records<Record>("changed", on.outside_change: start_afresh())
live linked = storage.records<Record>("linked", on.outside_change: start_afresh())

// Earlier builds saved in :unsent, and the first of them in :local. Neither is written any more.
live earliest = storage.slot("stack-ups", OldShelf(examples.fixture))

live earlier =
  storage.slot("stack-ups", @earliest.value, area: :unsent, on.outside_change: take_in_earlier())

live shelf = Shelf {
  changed: by_id(@changed.all),
  earlier: @earlier.value.entries,
  linked: by_id(@linked.all),
}

fn by_id(records: Map<Text, Record>) -> Map<Int, Record> {
  Map.of(records.values(), it => (it.id, it))
}

pub live is_loading = @changed.is_loading or @linked.is_loading
pub live is_saving_link = not @linked.is_saved and not @linked.has_failed

live has_unreadable_records = @changed.is_unavailable
  or @linked.is_unavailable
  or @changed.unreadable.size + @linked.unreadable.size > 0

live is_earlier_unreadable =
  @earlier.is_unreadable or (@earlier.found is none and @earliest.is_unreadable)

// What an earlier build left unreadable is only reported until the first change.
task report_unreadable {
  run while not @is_loading
    and (@has_unreadable_records or (@is_earlier_unreadable and @changed.all.is_empty()))

  toasts.show(
    "Your saved stack-ups couldn't be read. Their text is still in this browser's storage.",
    kind: :error,
    duration: 0s,
  )
}

// Each tab has a stack-up of its own open, so that two can be compared, and keeps it through a
// reload. Only a new tab starts on the one that was opened last.
live remembered_id = storage.slot<Int?>("open-stack-up", none, area: :session)
live last_opened = storage.slot<Int?>("last-opened", none)
var open_id = @remembered_id.value else @last_opened.value else @earlier.value.last_opened

// The stack-up that a link opened, until another is chosen.
var followed: Entry? = none

task remember_what_is_open {
  restart on @open_id

  @remembered_id.set(@open_id)
}

live open_entry = @shelf.entry(@open_id)

pub live entries = match @shelf.entries() {
  [] => [@open_entry]
  saved => saved
}

pub live current_id = @open_entry.id
pub live current = @open_entry.sheet

// These are none while any field can't be read.
pub live ready = stackup.read(@current)
pub live answer = @ready?.answer()

pub fn open(id: Int) {
  @last_opened.set(id)
  @open_id = id
  @followed = none
  start_afresh()
}

pub fn add(sheet: Sheet) {
  id = @shelf.unused_id(Random.below(id_count))
  write(id, sheet)
  open(id)
}

// Following a link a second time doesn't leave a second copy.
pub fn follow_link(sheet: Sheet) {
  id = @shelf.id_for_link(sheet)
  if @shelf.sheet(id) is none { @linked.set("{id}", @shelf.record_for(id, sheet)) }
  open(id)
  @followed = Entry { id, sheet }
}

pub fn duplicate() { add(Sheet { ..@current, title: "{@current.name()}, copy" }) }

pub fn delete(id: Int) {
  write(id, none)
  @linked.remove("{id}")

  // The empty sheet that stands in for the last one is saved, or the next one added would oust it.
  if @shelf.entries().is_empty() { write(@current_id, @current) }
  open(@current_id)
}

fn write(id: Int, take sheet: Sheet?) { @changed.set("{id}", @shelf.record_for(id, sheet)) }

// After a crash, what an earlier build saved last comes back a moment after the page opens. A link
// may by then have opened a stack-up that only seemed to be the same.
fn take_in_earlier() {
  if @followed is some(link) and not @shelf.changed.has(link.id) {
    follow_link(link.sheet)
  } else {
    start_afresh()
  }
}

// Catches up after another stack-up has been opened, or another tab has saved.
fn start_afresh() {
  if @is_loading { return }
  @open_id = @current_id
  history.end_typing()
  dialogs.close()
  history.forget_outdated(@entries)
}

pub fn save(sheet: Sheet) {
  id = @current_id
  write(id, sheet)
  history.note_saved(id, sheet)
}
