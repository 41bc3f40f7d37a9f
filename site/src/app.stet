import icons { Icon }
import widgets/tooltips
import ./bench
import ./views/chain_drawing { ChainDrawing }
import ./views/contributors { Contributors }
import ./views/editor { Editor }
import ./views/result { Result }
import ./views/solver_dialog { SolverDialog }

view Page() {
  <div class="app">
    <header class="top">
      <h1><Icon name={icons.ruler_dimension_line}/>"Will the Parts Fit?"</h1>
      <input
        class="title"
        aria-label="Title"
        placeholder="Untitled stack-up"
        autocomplete="off"
        value={bench.current.title}
        on.input={bench.set_title(value)}
      />
    </header>
    <main>
      <div class="side">
        <ChainDrawing/>
        <Editor/>
      </div>
      <div class="side">
        <Result/>
        <Contributors/>
      </div>
    </main>
    <SolverDialog/>
    <tooltips.Tooltips/>
  </div>
}
