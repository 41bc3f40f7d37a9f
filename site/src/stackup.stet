// A sheet whose every field has been read. It's all that the page needs to give an answer.
import ./chain { Chain, Part, most_parts }
import ./fit { Answer, Required }
import ./ranking { Band, Contribution, is_share }
import ./sheet { Id, Sheet, sheet_ids_are_distinct }
import ./spread { squared_spread }

pub data Dimension { key id: Id, title: Text, part: Part, is_fixed: Bool }

// Whether sharing the tolerance may change this part.
pub fn Dimension.is_shared(self) -> Bool { not @is_fixed and @part.is_solid() }

pub type Stackup { pub readonly dimensions: List<Dimension>, pub readonly required: Required }
  where dimensions.size <= most_parts
  // The solver and the ranking find a dimension by its id.
  claim @dimensions.all_distinct(it => it.id)

// There's no answer until every row can be read, since one that was skipped could hide a misfit.
pub fn read(sheet: Sheet) -> Stackup? {
  claim never panics
  claim (result is not none) == is_complete(sheet)
  claim if result is some(stackup) { stackup.is_read_from(sheet) }

  proof sheet_ids_are_distinct(sheet)
  if sheet.rows.is_empty() { return none }
  var dimensions = List<Dimension>()
  for row in sheet.rows {
    part = try row.part()
    dimensions.push(Dimension { id: row.id, title: row.title(), part, is_fixed: row.is_fixed })
  }

  Stackup { dimensions, required: try sheet.required() }
}

pub spec fn is_complete(sheet: Sheet) -> Bool {
  sheet.rows.size > 0
    and sheet.required() is not none
    and every row in sheet.rows { row.part() is not none }
}

pub spec fn Stackup.is_read_from(self, sheet: Sheet) -> Bool {
  @dimensions.size == sheet.rows.size
    and sheet.required() == @required
    and every i, row in sheet.rows {
      row.id == @dimensions[i].id
        and row.title() == @dimensions[i].title
        and row.part() == @dimensions[i].part
        and row.is_fixed == @dimensions[i].is_fixed
    }
}

pub fn Stackup.parts(self) -> Chain { @dimensions.map(it => it.part) }

pub fn Stackup.parts_except(self, id: Id) -> Chain {
  claim every at, dimension in @dimensions {
    if dimension.id == id { result == @parts().without(at) }
  }

  prove every at, dimension in @dimensions {
    if dimension.id == id {
      @dimensions.filter(it => it.id != id) == @dimensions.without(at)
    }
  }

  @dimensions.filter(it => it.id != id).map(it => it.part)
}

pub fn Stackup.dimension(self, id: Int) -> Dimension? {
  claim if result is some(found) { found.id == id and @dimensions.has(found) }
  claim every dimension in @dimensions {
    if dimension.id == id { result == dimension }
  }

  @dimensions.first_where(it => it.id == id)
}

pub fn Stackup.answer(self) -> Answer {
  claim identical(result, fit.answer(@dimensions.map(it => it.part), @required))

  fit.answer(@parts(), @required)
}

pub fn Stackup.ranking(self) -> List<Contribution> {
  claim is_permutation(
    result.map(it => it.band),
    @dimensions.map(it => Band { id: it.id, width: it.part.over + it.part.under }),
  )
  claim every i in 1..result.size { result[i - 1].band.width >= result[i].band.width }
  claim every line in result {
    line.place == 1 + @bands().count(it => it.width > line.band.width)
  }

  claim every line in result {
    is_share(line.worst_share, line.band.width, chain.worst_case(@parts()).width())
      and is_share(line.likely_share, line.band.width * line.band.width, squared_spread(@parts()))
  }

  proof bands_add_up(@bands(), @parts())
  ranking.rank(@bands())
}

pub fn Stackup.bands(self) -> List<Band> {
  @dimensions.map(it => Band { id: it.id, width: it.part.band() })
}

proof fn bands_add_up(bands: [Band], parts: [Part]) {
  require bands.size == parts.size and every i, part in parts { bands[i].width == part.band() }
  claim bands.sum(it => it.width)
    == parts.sum(part => part.most_effect()) - parts.sum(part => part.least_effect())
  claim bands.sum(it => it.width * it.width) == parts.sum(part => part.band() * part.band())

  if parts.size > 0 {
    bands_add_up(bands[..parts.size - 1], parts[..parts.size - 1])
  }
}
