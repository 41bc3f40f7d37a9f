// A sheet whose every field has been read. It's all that the page needs to give an answer.
import ./chain { Chain, Part, most_parts }
import ./fit { Answer, Required }
import ./ranking { Band, Contribution }
import ./sheet { Id, Sheet }

pub data Dimension { key id: Id, title: Text, part: Part }

pub data Stackup { dimensions: List<Dimension>, required: Required }
  where dimensions.size <= most_parts

// There's no answer until every row can be read, since one that was skipped could hide a misfit.
pub fn read(sheet: Sheet) -> Stackup? {
  claim if result is some(stackup) {
    stackup.dimensions.size == sheet.rows.size
      and sheet.required() == stackup.required
      and every i, row in sheet.rows { row.part() == stackup.dimensions[i].part }
  }

  if sheet.rows.is_empty() { return none }
  var dimensions = List<Dimension>()
  for row in sheet.rows {
    dimensions.push(Dimension { id: row.id, title: row.title(), part: try row.part() })
  }

  Stackup { dimensions, required: try sheet.required() }
}

pub fn Stackup.parts(self) -> Chain { @dimensions.map(it => it.part) }

pub fn Stackup.parts_except(self, id: Id) -> Chain {
  @dimensions.filter(it => it.id != id).map(it => it.part)
}

pub fn Stackup.dimension(self, id: Int) -> Dimension? { @dimensions.first_where(it => it.id == id) }

pub fn Stackup.answer(self) -> Answer { fit.answer(@parts(), @required) }

pub fn Stackup.ranking(self) -> List<Contribution> {
  ranking.rank(@dimensions.map(it => Band { id: it.id, width: it.part.band() }))
}
