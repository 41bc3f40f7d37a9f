// What this tab can undo and redo. Each stack-up has steps of its own, under its id.
import extra/undo { History }
import ../sheet { End, Id, Measure, Sheet }
import ../shelf { Entry }

// A stack-up's steps, and the sheet that they've led to.
data Trail { steps: History<Sheet> = History.new(), led_to: Sheet = Sheet {} }
var trails = Map<Int, Trail>()

// A run of keys in one field is one step.
pub type Field = title | name(Id) | measure(Id, Measure) | gap(End) | finest
var typing_in: Field? = none

pub type Travel = undo | redo

pub fn can_undo(id: Int) -> Bool { @trails.get(id)?.steps.can_undo() else false }

pub fn can_redo(id: Int) -> Bool { @trails.get(id)?.steps.can_redo() else false }

// Notes a change to the sheet `before`. `field` is where it was typed, if it was typed.
pub fn record(id: Int, before: Sheet, field: Field?) {
  if field is none or field != @typing_in {
    @trails.get_or_insert(id, Trail {}).steps.record(before)
  }

  @typing_in = field
}

pub fn end_typing() { @typing_in = none }

pub fn travel(id: Int, direction: Travel, edit sheet: Sheet) {
  end_typing()
  if edit @trails.get(id) is some(trail) {
    if direction == :undo { trail.steps.undo(edit sheet) } else { trail.steps.redo(edit sheet) }
  }
}

// This has to hear of all that the tab saves, to tell that from another tab's work.
pub fn note_saved(id: Int, sheet: Sheet) {
  if edit @trails.get(id) is some(trail) { trail.led_to = sheet }
}

// Once another tab has changed a sheet, undoing a step here would erase that tab's work.
pub fn forget_outdated(saved: [Entry]) {
  @trails.retain((id, trail) => saved.has(Entry { id, sheet: trail.led_to }))
}
