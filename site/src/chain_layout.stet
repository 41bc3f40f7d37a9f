// Lays the chain out as a draftsman would: each dimension starts where the last one ended, and the
// distance from the first start to the last end is the gap.
import ./chain { Limits, Part }
import ./scale { Scale }
import ./sheet { Id, Row }

// Which assembly is drawn.
pub table Build | label: Str {
  tightest      | "Tightest"
  nominal       | "Nominal"
  loosest       | "Loosest"
}

pub fn Build.size_of(self, part: Part) -> Int {
  match self {
    :tightest => part.tightest()
    :nominal => part.size
    :loosest => part.loosest()
  }
}

// A row that can't be read yet has no part, and takes up no length.
pub data Block { key id: Id, title: Text, part: Part?, from: Int, to: Int }

pub data Layout { blocks: List<Block>, scale: Scale, gap: Int? }

pub fn lay_out(rows: [Row], build: Build) -> Layout {
  var blocks = List<Block>(), end = 0, reach = Limits { low: 0, high: 0 }
  for row in rows {
    part = row.part()
    step = part.map(it => it.effect(build.size_of(it))) else 0
    blocks.push(Block { id: row.id, title: row.title(), part, from: end, to: end + step })
    end += step
    reach = Limits { low: min(reach.low, end), high: max(reach.high, end) }
  }

  is_complete = not blocks.is_empty() and blocks.all(block => block.part is not none)
  Layout { blocks, scale: scale.covering(reach, 2.0), gap: if is_complete { end } else { none } }
}
