// Sums up a mold: what each piece takes, what's left open, and where the trapped samples are.
import math
import ./geometry { Bounds, Vec3 }
import ./mold { Mold }
import ./openings { Opening }
import ./pulls { Pull }
import ./rays { Spot }
import ./samples { Sample }

// The least angle between a wall and its pull at which plaster lets go easily, in degrees.
pub type MinDraft = F64 where 0 <= it <= 90

pub fn is_barely_sloped(spot: Spot, pull: Pull, min_draft: MinDraft) -> Bool {
  draft = spot.normal.dot(pull.direction()).clamp(-1, 1).asin().to_degrees()

  // Without the rounding, a wall that's exactly at the limit would be marked in speckles.
  draft.round_to(2) < min_draft
}

// These are areas. `sole` is what no other piece could free.
pub data Share { pull: Pull, area: F64 = 0, sole: F64 = 0, barely_sloped: F64 = 0 }

// The area that counts for one opening, split into what's open and what's covered.
pub data OpeningArea { opening: Opening, open: F64 = 0, covered: F64 = 0 }

// Trapped samples that lie together. `point` is the one nearest their middle.
pub data Undercut { area: F64, point: Vec3 }

// The shares and the opening areas are in the order of the pieces and the openings. The largest
// undercut is first.
pub data Findings {
  area: F64,
  min_draft: MinDraft,
  shares: List<Share>,
  opening_areas: List<OpeningArea>,
  undercuts: List<Undercut>,
}

// They list just this mold's pulls and openings, in order, and have an undercut just if a sample is
// trapped.
pub spec fn Findings.is_of(self, planned: Mold) -> Bool {
  @shares.map(share => share.pull) == planned.pieces
    and identical(@opening_areas.map(area => area.opening), planned.solid.openings)
    and @undercuts.is_empty() == not planned.fates.has(:trapped)
}

pub fn Findings.new(planned: Mold, spacing: F64, min_draft: MinDraft) -> Findings {
  claim result.is_of(planned) and identical(result.min_draft, min_draft)

  Findings {
    area: math.sum_of(planned.samples, sample => sample.area),
    min_draft,
    shares: shares_of(planned, min_draft),
    opening_areas: opening_areas_of(planned),
    undercuts: group(trapped_samples(planned), 2 * spacing),
  }
}

pub fn Findings.trapped_area(self) -> F64 { math.sum_of(@undercuts, undercut => undercut.area) }

fn shares_of(planned: Mold, min_draft: MinDraft) -> List<Share> {
  claim result.map(share => share.pull) == planned.pieces

  var shares = planned.pieces.map(pull => Share { pull })
  for at, sample in planned.samples {
    :piece(piece) = planned.fates[at] else continue
    edit share = shares[piece]
    share.area += sample.area
    if is_barely_sloped(sample.spot, share.pull, min_draft) { share.barely_sloped += sample.area }
    if planned.pieces.count(pull => mold.frees(planned.solid, pull, sample.spot)) == 1 {
      share.sole += sample.area
    }
  }

  shares
}

fn opening_areas_of(planned: Mold) -> List<OpeningArea> {
  claim identical(result.map(area => area.opening), planned.solid.openings)

  var areas = planned.solid.openings.map(opening => OpeningArea { opening })
  for at, sample in planned.samples {
    first = openings.counted_for(planned.solid, sample.spot) else continue
    edit area = areas[first]
    if planned.fates[at] == :open { area.open += sample.area } else { area.covered += sample.area }
  }

  areas
}

pub fn trapped_samples(planned: Mold) -> List<Sample> {
  claim result.size == planned.fates.count(fate => fate == :trapped)

  var trapped = List<Sample>()
  for at, fate in planned.fates {
    if fate == :trapped { trapped.push(planned.samples[at]) }
  }

  trapped
}

type Cell = (Int, Int, Int)

// Sorts the samples into cubic cells, and makes one undercut of each clump of cells that touch.
fn group(trapped: [Sample], cell_size: F64) -> List<Undercut> {
  claim result.is_empty() == trapped.is_empty()

  var cells = Map<Cell, List<Sample>>()
  for sample in trapped {
    cells.get_or_insert(cell_of(sample.spot.point / cell_size), []).push(sample)
  }

  var undercuts = List<Undercut>()
  occupied = cells.keys()
  for at, cell in occupied {
    invariant if undercuts.is_empty() { at == 0 and cells.keys() == occupied }

    if cells.has(cell) { undercuts.push(undercut_of(remove_clump(edit cells, cell))) }
  }

  undercuts.sorted_by(undercut => -undercut.area)
}

fn cell_of(point: Vec3) -> Cell {
  (whole_part(point.x), whole_part(point.y), whole_part(point.z))
}

fn whole_part(x: F64) -> Int {
  x.floor().to_int() else panic("a model's lengths are limited")
}

fn remove_clump(edit cells: Map<Cell, List<Sample>>, start: Cell) -> List<Sample> {
  var clump = List<Sample>(), waiting: List<Cell> = [start]
  while waiting.pop() is some((x, y, z)) {
    clump.append(cells.swap_remove((x, y, z)) else continue)
    for near in 0..27 {
      waiting.push((x + near % 3 - 1, y + near / 3 % 3 - 1, z + near / 9 - 1))
    }
  }

  clump
}

fn undercut_of(clump: [Sample]) -> Undercut {
  points = clump.map(sample => sample.spot.point)
  middle = Bounds.around(points).center()
  Undercut {
    area: math.sum_of(clump, sample => sample.area),
    point: points.min_by(point => (point - middle).length()) else panic("a clump has a sample"),
  }
}
