// The chain, drawn to scale with a lane for each dimension and one for the gap.
import ../chain { Part }
import ../chain_layout { Block, Build, lay_out }
import ../millimeters { mm }
import ../scale { Scale, Span }
import ../state/bench
import ./tag { Tag }

pub view ChainDrawing() {
  var build = Build.nominal
  live layout = lay_out(bench.current.rows, @build)

  <section class="panel blueprint" aria-labelledby="chain-title">
    <header>
      <h2 id="chain-title">"The chain"</h2>
      <div class="builds" role="group" aria-label="Assembly to draw">
        for choice in Build.all {
          <button class="plain" aria-pressed={choice == @build} on.click={@build = choice}>
            {choice.label}
          </button>
        }
      </div>
    </header>
    if @layout.blocks.is_empty() {
      <p class="nothing">"Each dimension is drawn here, to scale, as you add it."</p>
    } else {
      <ol class="lanes">
        for block in @layout.blocks {
          <Lane block={block} scale={@layout.scale} build={@build}/>
        }
        <GapLane gap={@layout.gap} scale={@layout.scale} build={@build}/>
      </ol>
    }
  </section>
}

view Lane(block: Block, scale: Scale, build: Build) {
  span = scale.span(block.from, block.to)

  <li class="lane">
    <div class="label"><Tag id={block.id}/><span>{block.title}</span></div>
    <div class="track">
      <div class="datum" style.left="{scale.at(0.0)}%"></div>
      <div class="extension" style.left="{scale.at(F64(block.to))}%"></div>
      <div
        class="block {block.part?.direction.name else "unread"}"
        style.left="{span.left}%"
        style.width="{span.width}%"
      >
        <span class="note {note_place(span)}">
          if block.part is some(part) { <SizeNote part={part} build={build}/> } else { "?" }
        </span>
      </div>
    </div>
  </li>
}

view SizeNote(part: Part, build: Build) {
  <b>{mm(build.size_of(part))}</b>
  if build != :nominal { return }
  if part.over == part.under {
    <small class="equal">"±{mm(part.over)}"</small>
  } else {
    <small><span>"+{mm(part.over)}"</span><span>"−{mm(part.under)}"</span></small>
  }
}

view GapLane(gap: Int?, scale: Scale, build: Build) {
  span = scale.span(0, gap else 0)

  <li class="lane gap">
    <div class="label">"{build.label} gap"</div>
    <div class="track">
      <div class="block" style.left="{span.left}%" style.width="{span.width}%">
        <span class="note {note_place(span)}">
          <b>{gap.map(mm) else "?"}</b>
          if gap is some(width) and width < 0 { <span>"interference"</span> }
        </span>
      </div>
    </div>
  </li>
}

// A note goes on its block if there's room, and otherwise on the side that has more.
fn note_place(span: Span) -> Literal {
  if span.width >= 36.0 { return "inside" }
  if span.left + span.width / 2.0 < 50.0 { "after" } else { "before" }
}
