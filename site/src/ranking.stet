// Ranks the parts by how much each one makes the gap vary.
import ./chain { longest }

// The width of one part's tolerance band, which is all that its rank depends on.
pub data Band { id: Size, width: Int } where 0 <= width <= 2 * longest

pub type Percent = Decimal(1)

pub data Contribution {
  band: Band,
  // Parts whose bands are equally wide share a place.
  place: Int,
  // The part's share of the worst case's width, and of the likely spread's variance.
  worst_share: Percent,
  likely_share: Percent,
}

pub fn rank(bands: [Band]) -> List<Contribution> {
  claim is_permutation(result.map(it => it.band), bands)
  claim every i in 1..result.size { result[i - 1].band.width >= result[i].band.width }

  sorted = widest_first(bands)
  sorted.map(band => contribution(band, sorted))
}

// Ties go by id and not by position, so that reordering the chain can't move them.
fn comes_before(a: Band, b: Band) -> Bool {
  a.width > b.width or (a.width == b.width and a.id < b.id)
}

fn widest_first(bands: [Band]) -> List<Band> {
  var sorted: List<Band> = bands
  sorted.sort_with(comes_before)
  sorted
}

fn contribution(band: Band, all: [Band]) -> Contribution {
  Contribution {
    band,
    place: 1 + all.count(other => other.width > band.width),
    worst_share: share(band.width, all.sum(other => other.width)),
    likely_share: share(band.width * band.width, all.sum(other => other.width * other.width)),
  }
}

// Each share is rounded by itself, so equal parts show equal shares even if the total isn't 100.
fn share(part: Int, whole: Int) -> Percent {
  if whole == 0 { 0.0 } else { Percent.units((part * 1000 + whole / 2) / whole) }
}

pub proof fn order_never_changes_the_ranking(bands: [Band], reordered: [Band]) {
  require is_permutation(bands, reordered)
  claim identical(rank(bands), rank(reordered))

  permutation_sorted(widest_first(bands), widest_first(reordered), comes_before)
}
