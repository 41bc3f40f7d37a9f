// Which stack-up this tab has open, and the ways to open another.
import storage
import ../sheet { Sheet }
import ../shelf { Entry }
import ../stackup { read }
import ./dialogs
import ./history
import ./saves

live saved = saves.in_browser(on.outside_change: catch_up(), on.old_save_change: keep_link_open())

pub live is_loading = @saved.is_loading
pub live is_saving_link = @saved.is_saving_link

// Each tab has a stack-up of its own open, so that two can be compared, and keeps it through a
// reload. Only a new tab starts on the one that was opened last.
live remembered_id = storage.slot<Int?>("open-stack-up", none, area: :session)
live last_opened = storage.slot<Int?>("last-opened", none)
var open_id = @remembered_id.value else @last_opened.value else @saved.last_opened_by_old_build

task remember_what_is_open {
  restart on @open_id

  @remembered_id.set(@open_id)
}

live open_entry = @saved.shelf.entry(@open_id)

pub live entries = @saved.shelf.entries_or_stand_in()
pub live current_id = @open_entry.id
pub live current = @open_entry.sheet

// The open sheet's numbers, and what follows from them. Both are none while a field can't be read.
pub live stackup = read(@current)
pub live answer = @stackup?.answer()

pub fn save(sheet: Sheet) {
  id = @current_id
  @saved.write(id, sheet)
  history.note_saved(id, sheet)
}

pub fn open(id: Int) {
  @last_opened.set(id)
  @open_id = id
  @opened_by_link = none
  catch_up()
}

pub fn add(sheet: Sheet) { open(@saved.add(sheet)) }

pub fn duplicate() { add(Sheet { ..@current, title: "{@current.name()}, copy" }) }

pub fn delete(id: Int) {
  @saved.delete(id)
  open(@current_id)
}

// Runs once a stack-up has been opened, or another tab has saved. A dialog's offers or a step to
// undo could then be for a sheet that's gone.
fn catch_up() {
  if @is_loading { return }

  // If the open stack-up has been deleted, the tab stays on the one that took its place.
  @open_id = @current_id
  dialogs.close()
  history.end_typing()
  history.forget_outdated(@entries)
}

// The stack-up that a link opened, until another is chosen.
var opened_by_link: Entry? = none

pub fn follow_link(sheet: Sheet) {
  id = @saved.add_from_link(sheet)
  open(id)
  @opened_by_link = Entry { id, sheet }
}

// An old save can come back after a link has been followed, and hold another stack-up under the id
// that the link opened. So the link is followed again, unless its stack-up has been changed since.
fn keep_link_open() {
  if @opened_by_link is some(link) and not @saved.shelf.changed.has(link.id) {
    follow_link(link.sheet)
  }
}
