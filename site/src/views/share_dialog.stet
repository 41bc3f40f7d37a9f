// The tolerances of all the shared parts at once, by the worst case and by statistics.
import fields
import extra/data_table
import ../allocation { allocate, largest_shared, shared_dimensions }
import ../budget { Basis }
import ../chain { Chain, Finest, Part, most_parts }
import ../millimeters { mm }
import ../sheet { Id, letter }
import ../stackup { Dimension, Stackup }
import ../state/bench
import ../state/dialogs
import ../state/edits
import ../wording { callout }
import ./caution { Caution }
import ./length_field { LengthField }
import ./offers { Columns, Forecast, NoOffer, OffersDialog }
import ./tag { Tag }

pub view ShareDialog() {
  // Escape takes the field away without leaving it.
  fn close() {
    edits.finish_typing()
    dialogs.close()
  }

  if dialogs.shown != :share_tolerance { return }

  stackup = bench.stackup else return

  <OffersDialog class="share-dialog" label="Share tolerance" on.close={close()}>
    view title() { <h2>"Share tolerance"</h2> }
    if largest_shared(stackup) is some(largest) {
      <Sharing stackup={stackup} largest={largest}/>
    } else {
      <p class="nothing-shared">"Every part is fixed or is an offset."</p>
    }
  </OffersDialog>
}

view Sharing(stackup: Stackup, largest: Dimension) {
  var chosen: Id? = none

  choices = shared_dimensions(stackup)
  adjusted = choices.first_where(it => it.id == @chosen) else largest
  mistake = bench.current.finest_mistake()

  <div class="settings">
    <label class="finest">
      "Finest tolerance"
      <LengthField
        label="Finest tolerance"
        sign="±"
        hint="Least"
        text={bench.current.finest_tolerance}
        mistake={mistake}
        on.input={edits.set_finest(value)}
        on.enter={edits.finish_typing()}
      />
    </label>
    <label class="adjusted">
      "Adjust the size of"
      <select value={adjusted.id} on.change={@chosen = value}>
        for choice in choices {
          <option value="{choice.id}">"{letter(choice.id)} · {choice.title}"</option>
        }
      </select>
    </label>
  </div>
  if mistake is some(found) {
    <p class="advice" role="alert">"Finest tolerance: {found.advice}"</p>
  }
  if bench.current.finest() is some(finest) {
    <Columns>
      view column(basis) {
        <Option stackup={stackup} adjusted={adjusted} finest={finest} basis={basis}/>
      }
    </Columns>
  }
}

view Option(stackup: Stackup, adjusted: Dimension, finest: Finest, basis: Basis) {
  match allocate(stackup, adjusted, finest, basis) {
    :offered(found) => {
      middle = adjusted.part.middle()
      <Forecast answer={found.answer} required={stackup.required}/>
      if found.adjusted_size != middle {
        <Caution text="{adjusted.title} moves from {mm(middle)} to {mm(found.adjusted_size)}."/>
      }
      <Changes stackup={stackup} parts={found.parts}/>
      <footer>
        <button class.primary={basis == :worst_case} on.click={edits.accept_all(found.parts)}>
          "Use these"
        </button>
      </footer>
    }
    :refused(would_take) => <NoOffer headline="No sharing would do" reason={remedy(would_take)}/>
  }
}

fn remedy(would_take: Finest?) -> Text {
  if would_take is some(finest) { return "It would take ±{mm(finest)}." }
  "Free a fixed part, adjust another, or check the sizes and directions."
}

data Line { id: Id, title: Text, now: Text, offered: Text, stays: Bool }
Line is fields.Fields

const one_page = data_table.Query { page_size: most_parts }

fn line(now: Dimension, part: Part) -> Line {
  stays = part == now.part
  offered = if stays { why_it_stays(now) } else { callout(part) }
  Line { id: now.id, title: now.title, now: callout(now.part), offered, stays }
}

fn why_it_stays(dimension: Dimension) -> Text {
  if dimension.is_shared() { return "Stays as it is" }
  if dimension.is_fixed { "Stays (fixed)" } else { "Stays (offset)" }
}

view Changes(stackup: Stackup, parts: Chain) {
  live columns = [
    data_table.column("title", "Part", sortable: false),
    data_table.column("now", "Now", sortable: false),
    data_table.column("offered", "Offered", sortable: false),
  ]
  live lines = List.filled_by(parts.size, at => line(stackup.dimensions[at], parts[at]))
  live table = data_table.table(@lines, it => "{it.id}", @columns, query: one_page)

  <data_table.Table table={@table} label="Parts, now and as offered" class="changes" cards={false}>
    view cell(it, field) {
      match field {
        "title" => <span class="part"><Tag id={it.id}/><span class="name">{it.title}</span></span>
        "now" => <span class="now">{it.now}</span>
        else => <span class="offered" class.stays={it.stays}>{it.offered}</span>
      }
    }
  </data_table.Table>
}
