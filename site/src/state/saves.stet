// Keeps the shelf in the browser's storage, and says so if some of that can't be read. What to
// write is decided in shelf.stet.
import storage
import widgets/toasts
import ../sheet { Sheet }
import ../shelf { Record, Shelf, id_count }
import ./old_saves

// `on.outside_change` follows any change that this tab didn't make. If that was to an earlier
// build's save, `on.old_save_change` comes first.
pub helper in_browser(on.outside_change, on.old_save_change) {
  live changed = storage.records<Record>("changed", on.outside_change: on.outside_change())
  live linked = storage.records<Record>("linked", on.outside_change: on.outside_change())

  live earlier = old_saves.read_only(on.change: {
    on.old_save_change()
    on.outside_change()
  })

  pub live shelf = Shelf {
    changed: by_id(@changed.all),
    earlier: @earlier.entries,
    linked: by_id(@linked.all),
  }

  pub live last_opened_by_old_build = @earlier.last_opened
  pub live is_loading = @changed.is_loading or @linked.is_loading
  pub live is_saving_link = not @linked.is_saved and not @linked.has_failed

  pub fn write(id: Int, sheet: Sheet) { @changed.set("{id}", @shelf.record_for(id, sheet)) }

  // Returns the new stack-up's id.
  pub fn add(sheet: Sheet) -> Int {
    id = @shelf.unused_id(Random.below(id_count))
    write(id, sheet)
    id
  }

  // Returns the id to open. Following a link a second time doesn't leave a second copy.
  pub fn add_from_link(sheet: Sheet) -> Int {
    id = @shelf.id_for_link(sheet)
    if @shelf.sheet(id) is none { @linked.set("{id}", @shelf.record_for(id, sheet)) }
    id
  }

  pub fn delete(id: Int) {
    for record in @shelf.records_for_deleting(id) { @changed.set("{record.id}", record) }
    @linked.remove("{id}")
  }

  live has_unreadable_records = @changed.is_unavailable
    or @linked.is_unavailable
    or @changed.unreadable.size + @linked.unreadable.size > 0

  // What an earlier build left unreadable is only reported until the first change.
  task report_unreadable {
    run while not @is_loading
      and (@has_unreadable_records or (@earlier.is_unreadable and @changed.all.is_empty()))

    toasts.show(
      "Your saved stack-ups couldn't be read. Their text is still in this browser's storage.",
      kind: :error,
      duration: 0s,
    )
  }
}

fn by_id(records: Map<Text, Record>) -> Map<Int, Record> {
  Map.of(records.values(), it => (it.id, it))
}
