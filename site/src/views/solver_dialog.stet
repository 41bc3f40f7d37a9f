// The widest tolerance for one dimension, by the worst case and by statistics, side by side.
import ../budget { Basis }
import ../chain { Part }
import ../fit { Required, Verdict }
import ../proposal { Offer, band_change, cautions, solve }
import ../sheet { letter }
import ../stackup { Dimension, Stackup }
import ../state/bench
import ../state/dialogs
import ../state/edits
import ../wording { callout, microns, range }
import ./caution { Caution }
import ./offers { Badge, Columns, Forecast, Misfits, NoOffer, OffersDialog }

const no_tolerance = "No tolerance would do"

pub view SolverDialog() {
  some(:solver(id)) = dialogs.shown else return
  stackup = bench.stackup else return
  dimension = stackup.dimension(id) else return

  <OffersDialog class="solver" label="Widest tolerance" on.close={dialogs.close()}>
    view title() {
      <h2>"Widest tolerance for"</h2>
      <select
        aria-label="Dimension to solve"
        value={dimension.id}
        on.change={dialogs.open(:solver(value))}
      >
        for choice in stackup.dimensions {
          <option value="{choice.id}">"{letter(choice.id)} · {choice.title}"</option>
        }
      </select>
    }
    <p class="now">
      "It's now {callout(dimension.part)}, a band of {microns(dimension.part.band())}. The other parts stay as they are."
    </p>
    <Columns>
      view column(basis) {
        <Option stackup={stackup} dimension={dimension} basis={basis}/>
      }
    </Columns>
  </OffersDialog>
}

view Option(stackup: Stackup, dimension: Dimension, basis: Basis) {
  match solve(stackup, dimension, basis) {
    :proposed(found) => {
      <FirstOffer now={dimension.part} found={found.first} required={stackup.required}/>
      <footer>
        <button
          class.primary={basis == :worst_case}
          on.click={edits.accept(dimension.id, found.first.part)}
        >
          "Use {callout(found.first.part)}"
        </button>
      </footer>
      if found.equal is some(equal) {
        <EqualOffer
          now={dimension.part}
          found={equal}
          verdict_above={found.first.answer.verdict}
          required={stackup.required}
          on.accept={edits.accept(dimension.id, equal.part)}
        />
      }
    }
    :no_room(reason) => {
      <NoOffer headline={no_tolerance} reason={reason}/>
      <footer><button on.click={dialogs.open(:share_tolerance)}>"Share tolerance"</button></footer>
    }
    :out_of_reach(reason) => <NoOffer headline={no_tolerance} reason={reason}/>
  }
}

view FirstOffer(now: Part, found: Offer, required: Required) {
  <p class="callout">{callout(found.part)}</p>
  <p class="change">{band_change(now, found.part)}</p>
  <Forecast answer={found.answer} required={required}/>
  for caution in cautions(now, found.part) { <Caution text={caution}/> }
}

// Its figures are its own, and it shares the first offer's badge unless it earns another.
view EqualOffer(now: Part, found: Offer, verdict_above: Verdict, required: Required, on.accept) {
  <div class="equal">
    if found.answer.verdict != verdict_above { <Badge verdict={found.answer.verdict}/> }
    <p>"With an equal tolerance, the worst case is {range(found.answer.worst)} mm."</p>
    <Misfits answer={found.answer} required={required}/>
    for caution in cautions(now, found.part) { <Caution text={caution}/> }
    <button on.click={on.accept()}>"Or {callout(found.part)}"</button>
  </div>
}
