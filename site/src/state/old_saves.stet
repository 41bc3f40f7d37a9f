// What earlier builds saved, with all the stack-ups under one key. It's never written any more.
import storage
import ../examples
import ../old_shelf { OldShelf }

// After a crash, what was saved last comes back a moment after the page opens, as a change.
pub helper read_only(on.change) {
  // The first builds saved in :local. A browser with nothing saved starts with an example.
  live in_local = storage.slot("stack-ups", OldShelf(examples.fixture))

  // The next ones saved in :unsent, and read :local until they had.
  live in_unsent =
    storage.slot("stack-ups", @in_local.value, area: :unsent, on.outside_change: on.change())

  pub live entries = @in_unsent.value.entries
  pub live last_opened = @in_unsent.value.last_opened
  pub live is_unreadable =
    @in_unsent.is_unreadable or (@in_unsent.found is none and @in_local.is_unreadable)
}
