// All the stack-ups that are saved in this browser. Each has a record of its own, since a tab may
// not yet know what the others have saved, and mustn't write over that.
import json { Json }
import sha256
import ./sheet { Sheet }

pub data Entry is Json { key id: Int, sheet: Sheet }

// A deleted stack-up leaves a record with no sheet. So its id is never used again, and a tab can't
// mistake a new stack-up for it.
pub data Record is Json { id: Int, place: Int, sheet: Sheet? }

// A stack-up is as it was last changed, or else as an earlier build saved it, or else as its link
// gave it. So a link that's written late undoes no change.
pub data Shelf {
  changed: Map<Int, Record> = Map(),
  earlier: List<Entry> = [],
  linked: Map<Int, Record> = Map(),
}

// New ids are spread over this many, so that tabs which can't see each other's don't pick the same.
pub const id_count = 1 << 48

fn Shelf.record(self, id: Int) -> Record? {
  if @changed.get(id) is some(record) { return record }
  if @earlier.first_where(it => it.id == id) is some(entry) {
    return Record { id, place: 0, sheet: entry.sheet }
  }

  @linked.get(id)
}

pub fn Shelf.sheet(self, id: Int) -> Sheet? { (try @record(id)).sheet }

// Where a stack-up is listed. Two that were added at the same moment may have one place.
fn Shelf.rank(self, id: Int) -> (Int, Int, Int) {
  (@earlier.find_where(it => it.id == id) else @earlier.size, @record(id)?.place else 0, id)
}

// What an earlier build saved comes first, and the rest follow in the order that they were added.
pub fn Shelf.entries(self) -> List<Entry> {
  claim every entry in result { @sheet(entry.id) == entry.sheet }
  claim every id: Int {
    if @sheet(id) is some(sheet) { result.has(Entry { id, sheet }) }
  }

  claim result.all_distinct(it => it.id)
  claim every at in 1..result.size { @rank(result[at - 1].id) <= @rank(result[at].id) }

  ids = Set.of(@changed.keys() + @earlier.map(it => it.id) + @linked.keys())
  var found = List<Entry>()
  for id in ids {
    if @sheet(id) is some(sheet) { found.push(Entry { id, sheet }) }
  }

  found.sorted_by(it => @rank(it.id))
}

// The entry with this id, or the newest if that one has been deleted.
pub fn Shelf.entry(self, id: Int) -> Entry {
  claim every entry in @entries() {
    if entry.id == id { result == entry }
  }

  claim @sheet(result.id) == result.sheet or (@record(result.id) is none and @entries().is_empty())

  if @sheet(id) is some(sheet) { return Entry { id, sheet } }
  @entries().last() else @stand_in()
}

// When the last stack-up has been deleted, an empty sheet stands in for it, so that there's always
// one to show. Its id isn't random, so that tabs which need it at the same moment agree on it, and
// is past those that new stack-ups pick from, so that none is added over it before it's saved.
fn Shelf.stand_in(self) -> Entry { Entry { id: @unused_id(id_count), sheet: Sheet {} } }

pub fn Shelf.entries_or_stand_in(self) -> List<Entry> {
  match @entries() {
    [] => [@stand_in()]
    saved => saved
  }
}

// What to write to delete a stack-up. If it's the last, the stand-in is saved too, or it would
// vanish as soon as another was added.
pub fn Shelf.records_for_deleting(self, id: Int) -> List<Record> {
  deletion = @record_for(id, none)
  if @entries().any(it => it.id != id) { return [deletion] }
  after = @with_change(deletion)
  stand_in = after.stand_in()
  [deletion, after.record_for(stand_in.id, stand_in.sheet)]
}

pub fn Shelf.unused_id(self, first_choice: Int) -> Int {
  // The harm to rule out: what's typed in a new stack-up lands on one that was already there.
  claim @record(result) is none

  var id = first_choice
  while @record(id) is not none { id += 1 }
  id
}

// A link opens a stack-up that's just the same, if there is one. Otherwise its id comes from what
// it holds, so that tabs which follow one link at the same moment add it once.
pub fn Shelf.id_for_link(self, sheet: Sheet) -> Int {
  claim @sheet(result) == sheet or @record(result) is none
  claim every id: Int {
    if @sheet(id) == sheet { @sheet(result) == sheet }
  }

  if @entries().first_where(it => it.sheet == sheet) is some(same) { return same.id }
  digest = sha256.sha256(json.encode(sheet)).be64(0) else panic("a digest has 32 bytes")
  @unused_id(Int(digest % id_count))
}

// What to write so that this id has this sheet, or is deleted. A new stack-up goes last.
pub fn Shelf.record_for(self, id: Int, take sheet: Sheet?) -> Record {
  if @record(id) is some(record) { return Record { id, place: record.place, sheet } }
  last = (@changed.values() + @linked.values()).map(it => it.place).max() else 0
  Record { id, place: last + 1, sheet }
}

// The shelf once a record has been written, for a change or for a link.
fn Shelf.with_change(self, record: Record) -> Shelf {
  var after = copy self
  after.changed[record.id] = record
  after
}

fn Shelf.with_link(self, record: Record) -> Shelf {
  var after = copy self
  after.linked[record.id] = record
  after
}

// This covers saving, adding and deleting. What the tab has `seen` may be any shelf at all.
pub proof fn a_change_leaves_the_others_alone(shelf: Shelf, seen: Shelf, id: Int, sheet: Sheet?) {
  spec after = shelf.with_change(seen.record_for(id, sheet))
  claim after.sheet(id) == sheet
  claim every other: Int {
    if other != id {
      after.sheet(other) == shelf.sheet(other) and after.rank(other) == shelf.rank(other)
    }
  }
}

pub proof fn a_change_keeps_its_place_and_a_new_one_goes_last(shelf: Shelf, id: Int, sheet: Sheet) {
  spec after = shelf.with_change(shelf.record_for(id, sheet))
  claim if shelf.record(id) is not none { after.rank(id) == shelf.rank(id) }
  claim every other: Int {
    if shelf.record(id) is none and shelf.record(other) is not none {
      after.rank(other) < after.rank(id)
    }
  }
}

// The harm to rule out: a link loses or replaces someone's work, because its tab hadn't heard of
// it. Two links only share an id if they hold the same stack-up, barring one chance in `id_count`.
pub proof fn a_link_replaces_nothing(shelf: Shelf, seen: Shelf, sheet: Sheet, other: Int) {
  spec id = seen.id_for_link(sheet)

  require shelf.linked.get(id) is none or shelf.linked.get(id)?.sheet == sheet
  require shelf.sheet(other) is not none

  claim shelf.with_link(seen.record_for(id, sheet)).sheet(other) == shelf.sheet(other)
}

// The harm to rule out: a tab says that it has opened a link, and has another stack-up open.
pub proof fn a_link_opens_what_it_holds(shelf: Shelf, sheet: Sheet) {
  spec id = shelf.id_for_link(sheet)
  claim shelf.with_link(shelf.record_for(id, sheet)).sheet(id) == sheet
}
