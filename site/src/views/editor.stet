// The fields: a row for each dimension, and the gap that they have to leave.
import icons { Icon }
import extra/sortable { Sortable }
import ../chain { most_parts }
import ../number_fields { Mistake }
import ../sheet { End, Measure, Row, letter }
import ../state/bench
import ../state/dialogs
import ../state/edits
import ../wording { below_zero_caution, callout }
import ./caution { Caution }
import ./length_field { LengthField, is_wrong }
import ./tag { Tag }

pub view Editor() {
  fn add_row() {
    if edits.add_row() is some(id) { Window.focus("name-{id}") }
  }

  <section class="panel editor" aria-labelledby="editor-title" tabindex="-1">
    <header>
      <h2 id="editor-title">"Dimensions"</h2>
      <p>"In millimeters, exact to the micron"</p>
    </header>
    <Reminder/>
    if bench.current.rows.is_empty() {
      <p class="empty">
        "Start with the part that holds the others, then add what sits inside it."
      </p>
    } else {
      <div class="fields headings" aria-hidden="true">
        <span class="name">"Part"</span>
        <span class="direction">"Direction"</span>
        for measure in Measure.all { <span class="number">{measure.label}</span> }
        <span class="fixed">"Fixed"</span>
      </div>
    }
    <Sortable
      items={bench.current.rows}
      id={row => row.id}
      name={row => row.title()}
      label="Dimensions"
      by_handle_only
      class="rows"
      on.move={edits.move_row(value)}
    >
      view row(row) { <RowFields row={row}/> }
    </Sortable>
    <footer>
      <button disabled={bench.current.rows.size == most_parts} on.click={add_row()}>
        <Icon name={icons.plus}/>
        "Add a dimension"
      </button>
      <button
        class="share-tolerance"
        data-tip="Work out all the parts that aren't fixed at once"
        disabled={bench.stackup is none}
        on.click={dialogs.open(:share_tolerance)}
      >
        <Icon name={icons.chart_pie}/>
        "Share tolerance"
      </button>
      <RequiredGap/>
    </footer>
  </section>
}

// On a narrow screen the result scrolls out of sight, so its headline stays by the fields.
view Reminder() {
  verdict = bench.answer?.verdict

  <p class="reminder tone-{verdict?.name else "waiting"}" aria-hidden="true">
    {verdict?.headline else wording.no_answer}
  </p>
}

view RowFields(row: Row) {
  title = row.title()

  <div class="fields">
    <div class="name">
      <Tag id={row.id}/>
      <input
        id="name-{row.id}"
        aria-label="Name of {letter(row.id)}"
        placeholder="Dimension {letter(row.id)}"
        autocomplete="off"
        value={row.name}
        on.input={edits.set_name(row.id, value)}
      />
    </div>
    <DirectionButton row={row}/>
    <MeasureField row={row} measure={:size} on.enter={use_limits_or_tidy(row)}/>
    <MeasureField row={row} measure={:over} sign="+" on.enter={edits.finish_typing()}/>
    <MeasureField row={row} measure={:under} sign="−" on.enter={edits.finish_typing()}/>
    <FixedMark row={row}/>
    <div class="actions">
      <button
        class="small solve"
        aria-label="Solve {title}"
        data-tip="Find the widest tolerance that this can have"
        disabled={bench.stackup is none}
        on.click={dialogs.open(:solver(row.id))}
      >
        "Solve"
      </button>
      <button
        class="icon ghost small"
        aria-label="Remove {title}"
        on.click={edits.remove_row(row.id)}
      >
        <Icon name={icons.x}/>
      </button>
    </div>
    <LimitsToUse row={row}/>
    for measure in Measure.all {
      <Advice label={measure.label} mistake={row.mistake(measure)}/>
    }
  </div>
}

view MeasureField(row: Row, measure: Measure, sign: Str = "", on.enter) {
  <LengthField
    label="{measure.label} of {row.title()}"
    sign={sign}
    hint={measure.label}
    text={row.entry(measure)}
    mistake={row.mistake(measure)}
    on.input={edits.set_measure(row.id, measure, value)}
    on.enter={on.enter()}
  />
}

fn use_limits_or_tidy(row: Row) {
  if row.mistake(:size) == :unused_limits {
    edits.use_limits(row.id)
  } else {
    edits.finish_typing()
  }
}

// The field is too narrow for limits, so they're shown whole, to be checked against the drawing.
view LimitsToUse(row: Row) {
  part = row.part_from_limits() else return

  <div class="limits" role="group" aria-label="Limits of {row.title()}">
    <span>{row.size}</span>
    <button class="primary" on.click={edits.use_limits(row.id)}>"Use {callout(part)}"</button>
    if not part.is_solid() {
      <div class="own-line"><Caution text={below_zero_caution}/></div>
    }
  </div>
}

view DirectionButton(row: Row) {
  opens = row.direction == :opens
  word = if opens { "Opens" } else { "Closes" }

  <button
    class="direction small"
    class.opens={opens}
    aria-label="{row.title()} {row.direction.name} the gap"
    data-tip="Making this longer {if opens { "widens" } else { "narrows" }} the gap. Click to reverse it."
    on.click={edits.flip(row.id)}
  >
    <Icon name={if opens { icons.arrow_right } else { icons.arrow_left }}/>
    {word}
  </button>
}

// Where there are headings, one of them takes the place of the word.
view FixedMark(row: Row) {
  <label class="fixed" data-tip="Bought or already made, so sharing the tolerance leaves it alone">
    <input
      type="checkbox"
      aria-label="Fixed: {row.title()}"
      checked={row.is_fixed}
      on.change={edits.set_fixed(row.id, checked)}
    />
    <span>"Fixed"</span>
  </label>
}

view RequiredGap() {
  <div class="required" role="group" aria-label="Required gap">
    <span>"The gap must be"</span>
    <GapField end={:smallest}/>
    <span>"to"</span>
    <GapField end={:largest}/>
  </div>
  for end in End.all {
    <Advice label={end.label} mistake={bench.current.gap_mistake(end)}/>
  }
}

view GapField(end: End) {
  <LengthField
    label={end.label}
    hint={if end == :smallest { "Least" } else { "Most" }}
    may_be_negative
    text={bench.current.gap_entry(end)}
    mistake={bench.current.gap_mistake(end)}
    on.input={edits.set_gap(end, value)}
    on.enter={edits.finish_typing()}
  />
}

view Advice(label: Str, mistake: Mistake?) {
  if mistake is some(found) and is_wrong(found) {
    <p class="advice" role="alert">"{label}: {found.advice}"</p>
  }
}
