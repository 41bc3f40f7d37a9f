// How earlier builds saved the stack-ups: all in one value, which is now only read.
import json { Json }
import ./sheet { Sheet }
import ./shelf { Entry }

pub type OldShelf { pub readonly entries: List<Entry>, next_id: Int, pub readonly last_opened: Int }
  where entries.size > 0
  // allow(slow-guard): a shelf only holds the stack-ups that one person has opened.
  claim every at, entry in @entries {
    entry.id < @next_id and every earlier in 0..at { @entries[earlier].id != entry.id }
  }

pub OldShelf is Json

pub fn OldShelf.new(take first: Sheet) -> OldShelf {
  OldShelf { entries: [Entry { id: 0, sheet: first }], next_id: 1, last_opened: 0 }
}
