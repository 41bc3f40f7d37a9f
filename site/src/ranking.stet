// Ranks the parts by how much each one makes the gap vary.
import ./chain { longest }

// The width of one part's tolerance band, which is all that its rank depends on.
pub data Band { id: Size, width: Int } where 0 <= width <= 2 * longest

pub type Percent = Decimal(1)

pub data Contribution {
  band: Band,
  // Parts whose bands are equally wide share a place.
  place: Int,
  // The part's share of the worst case's width, and of the likely spread's variance.
  worst_share: Percent,
  likely_share: Percent,
}

// Whether this is `part` out of `whole`, to the nearest tenth of a percent. Halves round up.
pub spec fn is_share(percent: Percent, part: Int, whole: Int) -> Bool {
  if whole == 0 { return percent == 0.0 }
  (2 * percent.units - 1) * whole <= 2000 * part < (2 * percent.units + 1) * whole
}

pub fn rank(bands: [Band]) -> List<Contribution> {
  claim is_permutation(result.map(it => it.band), bands)
  claim every i in 1..result.size { result[i - 1].band.width >= result[i].band.width }
  claim every line in result {
    line.place == 1 + bands.count(it => it.width > line.band.width)
  }

  claim every line in result {
    is_share(line.worst_share, line.band.width, bands.sum(it => it.width))
  }

  claim every line in result {
    is_share(
      line.likely_share,
      line.band.width * line.band.width,
      bands.sum(it => it.width * it.width),
    )
  }

  sorted = widest_first(bands)
  sorted.map(band => contribution(band, sorted))
}

// Ties go by id and not by position, so that reordering the chain can't move them.
fn comes_before(a: Band, b: Band) -> Bool {
  a.width > b.width or (a.width == b.width and a.id < b.id)
}

fn widest_first(bands: [Band]) -> List<Band> {
  var sorted: List<Band> = bands
  sorted.sort_with(comes_before)
  sorted
}

fn contribution(band: Band, all: [Band]) -> Contribution {
  Contribution {
    band,
    place: 1 + all.count(other => other.width > band.width),
    worst_share: share(band.width, all.sum(other => other.width)),
    likely_share: share(band.width * band.width, all.sum(other => other.width * other.width)),
  }
}

// Each share is rounded by itself, so equal parts show equal shares even if the total isn't 100.
fn share(part: Int, whole: Int) -> Percent {
  if whole == 0 { 0.0 } else { Percent.units((part * 1000 + whole / 2) / whole) }
}

pub proof fn order_never_changes_the_ranking(bands: [Band], reordered: [Band]) {
  require is_permutation(bands, reordered)
  claim identical(rank(bands), rank(reordered))

  permutation_sorted(widest_first(bands), widest_first(reordered), comes_before)
}

// The harm to rule out: someone pays to tighten a part that only seems to matter more than another.
pub proof fn a_wider_band_never_seems_to_matter_less(
  bands: [Band],
  a: Contribution,
  b: Contribution,
) {
  require rank(bands).has(a) and rank(bands).has(b)
  claim (a.place < b.place) == (a.band.width > b.band.width)
  claim if a.band.width >= b.band.width {
    a.worst_share >= b.worst_share and a.likely_share >= b.likely_share
  }
}

pub proof fn a_share_is_from_0_to_100(bands: [Band], line: Contribution) {
  require rank(bands).has(line)
  claim 0.0 <= line.worst_share <= 100.0 and 0.0 <= line.likely_share <= 100.0

  spec width = line.band.width
  prove bands.has(line.band)
  a_part_is_at_most_all(line.worst_share, width, bands.sum(it => it.width))
  a_part_is_at_most_all(line.likely_share, width * width, bands.sum(it => it.width * it.width))
}

proof fn a_part_is_at_most_all(percent: Percent, part: Int, whole: Int) {
  require 0 <= part <= whole and is_share(percent, part, whole)
  claim 0.0 <= percent <= 100.0
}
