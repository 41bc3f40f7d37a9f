import icons { Icon }
import widgets/dialog
import widgets/shortcuts { Command }
import widgets/toasts
import widgets/tooltips
import ./sheet { untitled }
import ./state/bench
import ./state/edits
import ./state/history { Travel }
import ./views/chain_drawing { ChainDrawing }
import ./views/contributors { Contributors }
import ./views/editor { Editor }
import ./views/method { Method }
import ./views/result { Result }
import ./views/share_dialog { ShareDialog }
import ./views/solver_dialog { SolverDialog }
import ./views/toolbar { Toolbar }

const commands = [
  Command { id: Travel.undo, label: "Undo", keys: "mod+z" },
  Command { id: Travel.redo, label: "Redo", keys: "mod+shift+z" },
]

view Page() {
  var listener = shortcuts.Listener()

  // Until the saved stack-ups have been read, any verdict could be another one's.
  if bench.is_loading { return }

  <div
    class="app"
    on.keydown={if @listener.press(event, commands) is some(direction) { edits.travel(direction) }}
  >
    <header class="top">
      <h1><Icon name={icons.ruler_dimension_line}/>"Will the Parts Fit?"</h1>
      <input
        class="title"
        aria-label="Title"
        placeholder={untitled}
        autocomplete="off"
        value={bench.current.title}
        on.input={edits.set_title(value)}
      />
      // A field has only one line, so this takes its place on paper.
      <p class="printed-title">{bench.current.name()}</p>
      <Toolbar/>
    </header>
    <main>
      <div class="side">
        <ChainDrawing/>
        <Editor key={bench.current_id}/>
      </div>
      <div class="side answers">
        <Result/>
        <Contributors/>
      </div>
    </main>
    <Method/>
    <SolverDialog/>
    <ShareDialog/>
    <dialog.ConfirmDialog/>
    <toasts.ToastList/>
    <tooltips.Tooltips/>
  </div>
}
