// The parts, ranked by how much each one makes the gap vary.
import fields
import extra/data_table
import ../chain { most_parts }
import ../ranking { Percent }
import ../sheet { Id }
import ../stackup { Stackup }
import ../state/bench
import ../state/dialogs
import ../wording { microns }
import ./tag { Tag }

data Line { id: Id, place: Int, title: Text, band: Int, worst: Percent, likely: Percent }
Line is fields.Fields

const one_page = data_table.Query { page_size: most_parts }

fn lines(stackup: Stackup) -> List<Line> {
  stackup.ranking().map(it => {
    dimension = stackup.dimension(it.band.id) else panic("only the stack-up's own parts are ranked")
    Line {
      id: dimension.id,
      place: it.place,
      title: dimension.title,
      band: it.band.width,
      worst: it.worst_share,
      likely: it.likely_share,
    }
  })
}

pub view Contributors() {
  <section class="panel" aria-labelledby="contributors-title">
    <header>
      <h2 id="contributors-title">"Where the variation comes from"</h2>
      if bench.stackup is not none { <p>"Choose a part to solve it"</p> }
    </header>
    if bench.stackup is some(stackup) {
      <Ranking stackup={stackup}/>
    } else {
      <p class="muted">"The parts are ranked here once every field is filled in."</p>
    }
  </section>
}

view Ranking(stackup: Stackup) {
  live columns = [
    data_table.column("place", "#", sortable: false),
    data_table.column("title", "Part", sortable: false),
    data_table.column("band", "Band", sortable: false, numeric: true),
    data_table.column("worst", "Of worst case", sortable: false),
    data_table.column("likely", "Of variance", sortable: false),
  ]
  live table = data_table.table(lines(stackup), line => "{line.id}", @columns, query: one_page)

  <data_table.Table table={@table} label="Contributions" class="ranking" cards={false}>
    view cell(line, field) {
      match field {
        "place" => "{line.place}"
        "title" => <span class="part">
          <Tag id={line.id}/>
          <button class="link name" on.click={dialogs.open(:solver(line.id))}>{line.title}</button>
        </span>
        "band" => "{microns(line.band)}"
        "worst" => <Share kind="worst" percent={line.worst}/>
        else => <Share kind="likely" percent={line.likely}/>
      }
    }
  </data_table.Table>
}

view Share(kind: Literal, percent: Percent) {
  <span class="share share-{kind}">
    <span class="figure">"{percent}%"</span>
    <span class="meter"><span style.width="{F64(percent.units) / 10.0}%"></span></span>
  </span>
}
