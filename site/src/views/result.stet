// The verdict, and the figures behind it.
import icons { Icon }
import ../fit { Answer, Required }
import ../millimeters { mm }
import ../state/bench
import ../wording
import ./gap_chart { GapChart }
import ./verdict_icon { VerdictIcon }

pub view Result() {
  <section class="panel result" aria-label="Result">
    <div class="verdict tone-{bench.answer?.verdict.name else "waiting"}" role="status">
      if bench.answer is some(answer) and bench.stackup is some(stackup) {
        <VerdictIcon verdict={answer.verdict}/>
        <h2>{answer.verdict.headline}</h2>
        <p>{wording.explanation(answer, stackup.required)}</p>
      } else {
        <Icon name={icons.pencil_ruler}/>
        <h2>{wording.no_answer}</h2>
        <p>{wording.next_step(bench.current)}</p>
      }
    </div>
    if bench.answer is some(answer) and bench.stackup is some(stackup) {
      <GapChart answer={answer} required={stackup.required.limits()}/>
      <Figures answer={answer} required={stackup.required}/>
    } else {
      <p class="placeholder">"The gap's limits and its likely spread will be charted here."</p>
    }
  </section>
}

view Figures(answer: Answer, required: Required) {
  limits = required.limits()

  <dl class="figures">
    <div>
      <dt>"Worst case, mm"</dt>
      <dd>{wording.range(answer.worst)}</dd>
      <dd class.out={not answer.worst.is_within(limits)}>{wording.margin(answer.worst, limits)}</dd>
    </div>
    <div>
      <dt>"Likely (±3σ), mm"</dt>
      <dd>{wording.range(answer.likely)}</dd>
      <dd class.out={not answer.likely.is_within(limits)}>
        {wording.margin(answer.likely, limits)}
      </dd>
    </div>
    <div>
      <dt>"Nominal gap, mm"</dt>
      <dd>{mm(answer.nominal)}</dd>
    </div>
    <div>
      <dt>"Expected not to fit"</dt>
      <dd>{wording.misfits(answer, required)}</dd>
    </div>
  </dl>
}
