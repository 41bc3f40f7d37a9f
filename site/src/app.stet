import icons { Icon }
import widgets/dialog
import widgets/tooltips
import ./bench
import ./sheet { untitled }
import ./views/chain_drawing { ChainDrawing }
import ./views/contributors { Contributors }
import ./views/editor { Editor }
import ./views/result { Result }
import ./views/solver_dialog { SolverDialog }
import ./views/toolbar { Toolbar }

view Page() {
  <div class="app">
    <header class="top">
      <h1><Icon name={icons.ruler_dimension_line}/>"Will the Parts Fit?"</h1>
      <input
        class="title"
        aria-label="Title"
        placeholder={untitled}
        autocomplete="off"
        value={bench.current.title}
        on.input={bench.set_title(value)}
      />
      <Toolbar/>
    </header>
    <main>
      <div class="side">
        <ChainDrawing/>
        <Editor key={bench.current_id}/>
      </div>
      <div class="side">
        <Result/>
        <Contributors/>
      </div>
    </main>
    <SolverDialog/>
    <dialog.ConfirmDialog/>
    <tooltips.Tooltips/>
  </div>
}
