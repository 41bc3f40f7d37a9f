// The pieces of a dialog that makes offers, by the worst case and by statistics, side by side.
import icons { Icon }
import widgets/dialog
import ../budget { Basis }
import ../fit { Answer, Required, Verdict }
import ../wording { misfits }
import ./gap_chart { GapChart }
import ./verdict_icon { VerdictIcon }

pub view OffersDialog(label: Str, on.close, title: view(), children: view(), ...dialog) {
  <dialog.Dialog class="offers" aria-label={label} on.close={on.close()} ...>
    <header>
      title()
      <button class="icon ghost" aria-label="Close" on.click={on.close()}>
        <Icon name={icons.x}/>
      </button>
    </header>
    children()
  </dialog.Dialog>
}

table heading(basis: Basis) -> Str {
  :worst_case  => "So that every assembly fits"
  :statistical => "So that the likely spread fits"
}

pub view Columns(column: view(Basis)) {
  <div class="options">
    for basis in Basis.all {
      <section class="option {basis.name}" aria-label={heading(basis)}>
        <h3>{heading(basis)}</h3>
        column(basis)
      </section>
    }
  </div>
}

// The badge is the verdict on the chain with the offer in it, whichever basis found the offer.
pub view Forecast(answer: Answer, required: Required) {
  <Badge verdict={answer.verdict}/>
  <GapChart answer={answer} required={required.limits()}/>
  <Misfits answer={answer} required={required}/>
}

pub view Badge(verdict: Verdict) {
  <p class="promise tone-{verdict.name}"><VerdictIcon verdict={verdict}/>{verdict.headline}</p>
}

pub view Misfits(answer: Answer, required: Required) {
  <p class="misfits">"Expected not to fit: " <b>{misfits(answer, required)}</b></p>
}

pub view NoOffer(headline: Str, reason: Str) {
  <p class="callout refused">{headline}</p>
  <p class="reason">{reason}</p>
}
