// All the stack-ups that are saved in this browser.
import json { Json }
import ./sheet { Sheet }

pub data Entry is Json { key id: Int, sheet: Sheet }

// An id is never used again, so a tab can't mistake a new stack-up for one that was deleted.
pub type Shelf { pub readonly entries: List<Entry>, next_id: Int, pub last_opened: Int }
  where entries.size > 0
  // allow(slow-guard): a shelf only holds the stack-ups that one person has opened.
  claim every at, entry in @entries {
    entry.id < @next_id and every earlier in 0..at { @entries[earlier].id != entry.id }
  }

pub Shelf is Json

pub fn Shelf.new(take first: Sheet) -> Shelf {
  Shelf { entries: [Entry { id: 0, sheet: first }], next_id: 1, last_opened: 0 }
}

// The entry with this id, or the newest if that one has been deleted.
pub fn Shelf.entry(self, id: Int) -> Entry {
  claim every entry in @entries {
    if entry.id == id { result == entry }
  }

  @entries.first_where(it => it.id == id) else @entries[@entries.size - 1]
}

pub fn Shelf.save(edit self, id: Int, take sheet: Sheet) {
  claim @entries.size == old @entries.size
  claim every at, entry in old @entries {
    if entry.id != id { @entries[at] == entry }
  }

  claim if (old @entries).any(it => it.id == id) { @entry(id) == Entry { id, sheet: old sheet } }

  if edit @entries.first_where(it => it.id == id) is some(entry) { entry.sheet = sheet }
}

// Returns the sheet's id.
pub fn Shelf.add(edit self, take sheet: Sheet) -> Int {
  claim @entries == old @entries + [Entry { id: result, sheet: old sheet }]

  // The harm to rule out: what's typed in a new stack-up lands on one that was already there.
  claim every entry in old @entries { entry.id != result }

  @entries.push(Entry { id: @next_id, sheet })
  @next_id += 1
  @next_id - 1
}

// An empty sheet takes the place of the last one, so that there's always one to show.
pub fn Shelf.delete(edit self, id: Int) {
  claim every entry in old @entries {
    if entry.id != id { @entries.has(entry) }
  }

  claim every entry in @entries { entry.id != id or entry.sheet == Sheet {} }

  rest = @entries.filter(it => it.id != id)
  @entries = if rest.is_empty() { [Entry { id: @next_id, sheet: Sheet {} }] } else { rest }
  @next_id += 1
}
