// The widest tolerance for one dimension, by the worst case and by statistics, side by side.
import icons { Icon }
import widgets/dialog
import ../bench
import ../budget { Basis }
import ../chain { Part }
import ../fit { Required, Verdict }
import ../proposal { Offer, band_change, callout, cautions, solve }
import ../sheet { letter }
import ../stackup { Dimension, Stackup }
import ../wording { microns, misfits, range }
import ./gap_chart { GapChart }
import ./result { VerdictIcon }

pub view SolverDialog() {
  stackup = bench.ready else return
  dimension = stackup.dimension(bench.solving else return) else return

  <dialog.Dialog class="solver" aria-label="Widest tolerance" on.close={bench.stop_solving()}>
    <header>
      <h2>"Widest tolerance for"</h2>
      <select
        aria-label="Dimension to solve"
        value={dimension.id}
        on.change={bench.solve_for(value)}
      >
        for choice in stackup.dimensions {
          <option value="{choice.id}">"{letter(choice.id)} · {choice.title}"</option>
        }
      </select>
      <button class="icon ghost" aria-label="Close" on.click={bench.stop_solving()}>
        <Icon name={icons.x}/>
      </button>
    </header>
    <p class="now">
      "It's now {callout(dimension.part)}, a band of {microns(dimension.part.band())}. The other parts stay as they are."
    </p>
    <div class="options">
      for basis in Basis.all {
        <Option stackup={stackup} dimension={dimension} basis={basis}/>
      }
    </div>
  </dialog.Dialog>
}

table heading(basis: Basis) -> Str {
  :worst_case  => "So that every assembly fits"
  :statistical => "So that the likely spread fits"
}

view Option(stackup: Stackup, dimension: Dimension, basis: Basis) {
  <section class="option {basis.name}" aria-label={heading(basis)}>
    <h3>{heading(basis)}</h3>
    match solve(stackup, dimension, basis) {
      :proposed(found) => {
        <FirstOffer now={dimension.part} found={found.first} required={stackup.required}/>
        <footer>
          <button
            class.primary={basis == :worst_case}
            on.click={bench.accept(dimension.id, found.first.part)}
          >
            "Use {callout(found.first.part)}"
          </button>
        </footer>
        if found.equal is some(equal) {
          <EqualOffer
            now={dimension.part}
            found={equal}
            verdict_above={found.first.answer.verdict}
            required={stackup.required}
            on.accept={bench.accept(dimension.id, equal.part)}
          />
        }
      }
      :refused(reason) => {
        <p class="callout refused">"No tolerance would do"</p>
        <p class="reason">{reason}</p>
      }
    }
  </section>
}

// The badge is the verdict on the chain with this part in it, whichever basis found the part.
view FirstOffer(now: Part, found: Offer, required: Required) {
  <p class="callout">{callout(found.part)}</p>
  <p class="change">{band_change(now, found.part)}</p>
  <Badge verdict={found.answer.verdict}/>
  <GapChart answer={found.answer} required={required.limits()}/>
  <p class="misfits">"Expected not to fit: " <b>{misfits(found.answer, required)}</b></p>
  for caution in cautions(now, found.part) { <p class="caution">{caution}</p> }
}

view Badge(verdict: Verdict) {
  <p class="promise tone-{verdict.name}"><VerdictIcon verdict={verdict}/>{verdict.headline}</p>
}

// Its figures are its own, and it shares the first offer's badge unless it earns another.
view EqualOffer(now: Part, found: Offer, verdict_above: Verdict, required: Required, on.accept) {
  <div class="equal">
    if found.answer.verdict != verdict_above { <Badge verdict={found.answer.verdict}/> }
    <p>"With an equal tolerance, the worst case is {range(found.answer.worst)} mm."</p>
    <p class="misfits">"Expected not to fit: " <b>{misfits(found.answer, required)}</b></p>
    for caution in cautions(now, found.part) { <p class="caution">{caution}</p> }
    <button on.click={on.accept()}>"Or {callout(found.part)}"</button>
  </div>
}
