// The buttons that act on a whole stack-up.
import icons { Icon }
import widgets/dialog
import widgets/menus
import ../examples
import ../listing
import ../state/bench
import ../state/edits
import ../state/links
import ../sheet { Sheet }

pub view Toolbar() {
  <div class="toolbar">
    <button
      class="icon ghost"
      aria-label="Undo"
      data-tip="Undo"
      disabled={not edits.can_undo}
      on.click={edits.travel(:undo)}
    >
      <Icon name={icons.undo_2}/>
    </button>
    <button
      class="icon ghost"
      aria-label="Redo"
      data-tip="Redo"
      disabled={not edits.can_redo}
      on.click={edits.travel(:redo)}
    >
      <Icon name={icons.redo_2}/>
    </button>
    <button
      class="icon ghost"
      aria-label="Copy link"
      data-tip="Copy a link to this stack-up"
      on.click={links.copy_link()}
    >
      <Icon name={icons.link}/>
    </button>
    <button
      class="icon ghost wide-only"
      aria-label="Print"
      data-tip="Print, or save as a PDF"
      on.click={Window.print()}
    >
      <Icon name={icons.printer}/>
    </button>
    <StackupMenu/>
  </div>
}

view StackupMenu() {
  <menus.Menu class="opener" aria-label="Stack-ups">
    view label() {
      <Icon name={icons.folder_open}/><span class="wide-only">"Stack-ups"</span>
    }
    for line in listing.lines(bench.entries) {
      <menus.RadioItem
        class="stack-up"
        checked={line.id == bench.current_id}
        on.click={bench.open(line.id)}
      >
        {line.label}
      </menus.RadioItem>
    }
    <hr/>
    <menus.MenuItem on.click={bench.add(Sheet {})}>"New stack-up"</menus.MenuItem>
    <menus.Submenu>
      view label() { "New from an example" }
      for example in examples.all key example.title {
        <menus.MenuItem on.click={bench.add(example)}>{example.title}</menus.MenuItem>
      }
    </menus.Submenu>
    <menus.MenuItem on.click={bench.duplicate()}>"Duplicate this one"</menus.MenuItem>
    <menus.MenuItem on.click={delete_current()}>"Delete this one…"</menus.MenuItem>
  </menus.Menu>
}

action delete_current() {
  skip if running

  id = bench.current_id
  line = listing.lines(bench.entries).first_where(it => it.id == id)
    else panic("the open stack-up is on the shelf")
  question = "Delete “{line.label}”?"
  if await dialog.confirm(
    question,
    detail: "This can't be undone.",
    accept: "Delete",
    is_destructive: true,
  ) {
    bench.delete(id)
  }
}
