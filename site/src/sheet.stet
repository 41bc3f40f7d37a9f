// A stack-up as it was typed. Its fields are text, so that a half-typed one is kept and saved, and
// an answer is always worked out from just what the fields show.
import json { Json }
import extra/sortable/moves { Move }
import ./chain { Direction, Finest, Length, Part, most_parts }
import ./fit { Gap, Required }
import ./millimeters { entry }
import ./number_fields { Mistake, read_finest, read_gap, read_limits, read_size, read_tolerance }
import ./typed_limits { centered }

// A row keeps its id, and so its letter, wherever it's moved.
pub type Id = Int where 0 <= it < most_parts

pub data Row is Json {
  key id: Id,
  name: Text = "",
  direction: Direction = :closes,
  size: Text = "",
  over: Text = "",
  under: Text = "",
  // A fixed part is bought or already made, so sharing the tolerance leaves it alone.
  is_fixed: Bool = false,
}

pub type Rows = List<Row> where it.size <= most_parts and has_distinct_ids(it)

fn has_distinct_ids(rows: [Row]) -> Bool {
  rows.all(row => rows.count(other => other.id == row.id) == 1)
}

pub data Sheet is Json {
  title: Text = "",
  rows: Rows = [],
  smallest_gap: Text = "",
  largest_gap: Text = "",
  finest_tolerance: Text = "0.005",
}

pub proof fn sheet_ids_are_distinct(sheet: Sheet) { claim sheet.rows.all_distinct(row => row.id) }

pub const untitled = "Untitled stack-up"

pub fn Sheet.name(self) -> Text {
  if @title.is_blank() { untitled } else { @title.trim() }
}

pub fn letter(id: Id) -> Text {
  last = Char(u8('A' + id % 26))
  if id < 26 { "{last}" } else { "A{last}" }
}

pub proof fn no_two_rows_share_a_letter(a: Id, b: Id) { claim (letter(a) == letter(b)) == (a == b) }

pub fn Row.title(self) -> Text {
  if @name.is_blank() { "Dimension {letter(@id)}" } else { @name.trim() }
}

// A row's three numbers.
pub table Measure | label: Str {
  size            | "Size"
  over            | "Over"
  under           | "Under"
}

pub fn Row.entry(self, measure: Measure) -> Text {
  match measure {
    :size => @size
    :over => @over
    :under => @under
  }
}

pub fn Row.enter(edit self, measure: Measure, text: Str) {
  match measure {
    :size => @size = text
    :over => @over = text
    :under => @under = text
  }
}

fn Row.read(self, measure: Measure) -> Length {
  if measure == :size { read_size(@size) } else { read_tolerance(@entry(measure)) }
}

pub fn Row.length(self, measure: Measure) -> Length? {
  @read(measure) catch _ { none }
}

pub fn Row.mistake(self, measure: Measure) -> Mistake? {
  claim (result is none) == (@length(measure) is not none)

  _ = @read(measure) catch mistake { return mistake }
  none
}

// What the row would become, if its size holds a drawing's limits.
pub fn Row.part_from_limits(self) -> Part? {
  // The page says to press Enter exactly when there's a button, and never has an answer then.
  claim (result is not none) == (@mistake(:size) == :unused_limits)
  claim if result is not none { @part() is none }
  claim (result is not none) == (read_limits(@size) succeeds)

  centered(read_limits(@size), @direction) catch _ { none }
}

// A blank tolerance isn't taken as zero, since one that was forgotten would then pass as perfect.
pub fn Row.part(self) -> Part? {
  Part {
    direction: @direction,
    size: try @length(:size),
    over: try @length(:over),
    under: try @length(:under),
  }
}

pub fn Row.set_part(edit self, part: Part) {
  claim @part() == part and @id == old @id and @name == old @name
  claim @is_fixed == old @is_fixed and @spells(part)

  // The row holds text, so each of the three numbers has to survive being written out.
  proof number_fields.a_length_reads_back(part.size)
  proof number_fields.a_length_reads_back(part.over)
  proof number_fields.a_length_reads_back(part.under)
  @direction = part.direction
  (@size, @over, @under) = (entry(part.size), entry(part.over), entry(part.under))
}

pub spec fn Row.spells(self, part: Part) -> Bool {
  @size == entry(part.size) and @over == entry(part.over) and @under == entry(part.under)
}

// The two ends of the required gap.
pub table End | label: Str {
  smallest    | "Smallest gap"
  largest     | "Largest gap"
}

pub fn Sheet.gap_entry(self, end: End) -> Text {
  if end == :smallest { @smallest_gap } else { @largest_gap }
}

pub fn Sheet.enter_gap(edit self, end: End, text: Str) {
  if end == :smallest { @smallest_gap = text } else { @largest_gap = text }
}

pub fn Sheet.gap(self, end: End) -> Gap? {
  read_gap(@gap_entry(end)) catch _ { none }
}

pub fn Sheet.gap_mistake(self, end: End) -> Mistake? {
  gap = read_gap(@gap_entry(end)) catch mistake { return mistake }
  if end == :largest and @gap(:smallest) is some(smallest) and gap < smallest {
    return :below_smallest
  }

  none
}

pub fn Sheet.required(self) -> Required? {
  (low, high) = (try @gap(:smallest), try @gap(:largest))
  if low <= high { Required { low, high } } else { none }
}

pub fn Sheet.finest(self) -> Finest? {
  read_finest(@finest_tolerance) catch _ { none }
}

pub fn Sheet.finest_mistake(self) -> Mistake? {
  claim (result is none) == (@finest() is not none)

  _ = read_finest(@finest_tolerance) catch mistake { return mistake }
  none
}

// Adds an empty row under the first free letter, unless the sheet is full.
pub fn Sheet.add_row(edit self) -> Id? {
  for id in 0..most_parts {
    if @rows.any(row => row.id == id) { continue }

    // A chain usually starts with whatever holds the other parts.
    // allow(slow-guard): there are at most 52 rows.
    @rows.push(Row { id, direction: if @rows.is_empty() { :opens } else { :closes } })
    return id
  }

  none
}

pub fn Sheet.remove_row(edit self, id: Id) {
  claim identical(self, Sheet { ..old self, rows: @rows })
  claim @rows == (old @rows).filter(row => row.id != id)

  // allow(slow-guard): there are at most 52 rows.
  @rows.retain(row => row.id != id)
}

// The same sheet, after a row has been dragged to another place.
pub fn Sheet.moved(self, move: Move<Id>) -> Sheet {
  claim result.is_reordered_from(self)

  var rows: List<Row> = copy @rows
  move.apply(edit rows, row => row.id)
  Sheet { ..self, rows }
}

pub spec fn Sheet.is_reordered_from(self, before: Sheet) -> Bool {
  is_permutation(@rows, before.rows) and identical(self, Sheet { ..before, rows: @rows })
}

pub fn Sheet.change_row(edit self, id: Id, change: fn(edit Row)) {
  // allow(slow-guard): there are at most 52 rows.
  if edit @rows.first_where(row => row.id == id) is some(row) { change(edit row) }
}

// The same sheet, with this part written in the row that has this id.
pub fn Sheet.with_part(self, id: Id, part: Part) -> Sheet {
  claim identical(result, Sheet { ..self, rows: result.rows }) and result.rows.size == @rows.size
  claim every i, row in @rows {
    changed = result.rows[i]
    if row.id != id {
      changed == row
    } else {
      changed.part() == part
        and changed.spells(part)
        and changed.id == id
        and changed.name == row.name
        and changed.is_fixed == row.is_fixed
    }
  }

  var changed = copy self
  changed.change_row(id, row => row.set_part(part))
  changed
}

// The same sheet, with the limits in this row's size written out as its three numbers.
pub fn Sheet.with_limits_used(self, id: Id) -> Sheet {
  part = @rows.first_where(row => row.id == id)?.part_from_limits() else return self
  @with_part(id, part)
}

// The same sheet, with a part for each row, in order. A row that has its part already is left
// alone.
pub fn Sheet.with_parts(self, parts: [Part]) -> Sheet {
  require parts.size == @rows.size
  claim identical(result, Sheet { ..self, rows: result.rows }) and result.rows.size == @rows.size
  claim every i, row in @rows { result.rows[i].is_rewritten_from(row, parts[i]) }

  var rows: List<Row> = copy @rows
  for at, part in parts {
    if rows[at].part() != part { rows[at].set_part(part) }
  }

  Sheet { ..self, rows }
}

pub spec fn Row.is_rewritten_from(self, before: Row, part: Part) -> Bool {
  @part() == part
    and @id == before.id
    and @name == before.name
    and @is_fixed == before.is_fixed
    and (if before.part() == part { self == before })
}

// The same sheet, with all three decimals in each number that can be read.
pub fn Sheet.tidied(self) -> Sheet {
  claim result.title == @title and result.rows.size == @rows.size
  claim every i, row in @rows { result.rows[i].is_tidied_from(row) }
  claim every end: End { result.gap(end) == @gap(end) }
  claim every end: End {
    is_respelled(result.gap_entry(end), @gap_entry(end), @gap(end))
  }

  claim result.finest() == @finest()
  claim is_respelled(result.finest_tolerance, @finest_tolerance, @finest())

  var tidy = Sheet { ..self, rows: @rows.map(row => row.tidied()) }
  for end in End.all {
    gap = @gap(end) else continue
    proof number_fields.a_gap_reads_back(gap)
    tidy.enter_gap(end, entry(gap))
  }

  if @finest() is some(finest) {
    proof number_fields.a_length_reads_back(finest)
    tidy.finest_tolerance = entry(finest)
  }

  tidy
}

fn Row.tidied(self) -> Row {
  claim result.is_tidied_from(self)

  var tidy = copy self
  for measure in Measure.all {
    length = @length(measure) else continue
    proof number_fields.a_length_reads_back(length)
    tidy.enter(measure, entry(length))
  }

  tidy
}

pub spec fn Row.is_tidied_from(self, typed: Row) -> Bool {
  @id == typed.id
    and @name == typed.name
    and @direction == typed.direction
    and @is_fixed == typed.is_fixed
    and every measure: Measure {
      @length(measure) == typed.length(measure)
        and is_respelled(@entry(measure), typed.entry(measure), typed.length(measure))
    }
}

// A number is written out in full, and a mistake is left as it was typed.
pub spec fn is_respelled(text: Str, typed: Str, number: Int?) -> Bool {
  if number is some(microns) { text == entry(microns) } else { text == typed }
}
