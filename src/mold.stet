// Plans the mold: which pieces it has, and which of them takes each sample.
import parallel
import ./cover { Reach }
import ./openings { is_open }
import ./pulls { Pull, candidates }
import ./rays { Spot }
import ./samples { Sample }
import ./solid { Solid }

// A piece is a position in the mold's list of pieces.
pub type Fate = open | piece(Size) | trapped

pub fn frees(solid: Solid, pull: Pull, spot: Spot) -> Bool {
  rays.is_clear(solid, spot, pull.direction())
}

// None of these pulls frees the spot.
spec fn is_stuck(solid: Solid, pieces: [Pull], spot: Spot) -> Bool {
  every pull in pieces { not frees(solid, pull, spot) }
}

pub spec fn is_true_fate(solid: Solid, pieces: [Pull], spot: Spot, fate: Fate) -> Bool {
  (fate == :open) == is_open(solid, spot) and match fate {
    :open => true
    :piece(at) => at < pieces.size and frees(solid, pieces[at], spot)
    :trapped => is_stuck(solid, pieces, spot)
  }
}

pub spec fn alone_frees(solid: Solid, pieces: [Pull], at: Int, spot: Spot) -> Bool {
  every other, pull in pieces { frees(solid, pull, spot) == (other == at) }
}

spec fn needs_each(solid: Solid, pieces: [Pull], samples: [Sample]) -> Bool {
  every at in 0..pieces.size {
    any sample in samples {
      not is_open(solid, sample.spot) and alone_frees(solid, pieces, at, sample.spot)
    }
  }
}

pub type Mold {
  pub readonly solid: Solid,
  pub readonly samples: List<Sample>,
  pub readonly pieces: List<Pull>,
  pub readonly fates: List<Fate>,
}
  // Every sample is exactly one of these: open, taken by one piece, or trapped.
  claim @fates.size == @samples.size

  // A sample is open just if it has a clear path out of an opening, as `is_open` claims. If a piece
  // takes it, its path along that pull is clear. If it's trapped, no piece has a clear path.
  claim every at, sample in @samples { is_true_fate(@solid, @pieces, sample.spot, @fates[at]) }

  // Every piece frees a sample that the others can't, and that isn't open.
  claim needs_each(@solid, @pieces, @samples)

pub spec fn Mold.lets_go_of(self, spot: Spot) -> Bool {
  is_open(@solid, spot) or any pull in @pieces { frees(@solid, pull, spot) }
}

// While there's room for another piece, a sample is trapped only if no candidate at all frees it.
// If there are as many preferred pulls as the limit allows, they leave no room.
pub spec fn Mold.keeps_to(self, max_pieces: Size, preferred: [Pull]) -> Bool {
  @pieces.size <= max_pieces and every at, sample in @samples {
    if @pieces.size < max_pieces and preferred.size < max_pieces and @fates[at] is :trapped {
      is_stuck(@solid, candidates, sample.spot)
    }
  }
}

// Nothing is trapped that a preferred pull frees, even one that was left out. If they fill the
// limit, no other pull is used, and they're all there in order unless one is useless.
pub spec fn Mold.honors(self, max_pieces: Size, preferred: [Pull]) -> Bool {
  (every at, sample in @samples {
    if @fates[at] is :trapped { is_stuck(@solid, preferred, sample.spot) }
  })
    and if preferred.size == max_pieces {
      (every pull in @pieces { preferred.has(pull) })
        and if needs_each(@solid, preferred, @samples) { @pieces == preferred }
    }
}

// The mold starts from the `preferred` pulls, if there are any. They may be the ones that the
// potter named, or those of an earlier plan.
pub fn plan(solid: Solid, samples: [Sample], max_pieces: Size, preferred: [Pull] = []) -> Mold {
  require preferred.size <= max_pieces
  claim identical(result.solid, solid) and identical(result.samples[..], samples)
  claim result.keeps_to(max_pieces, preferred) and result.honors(max_pieces, preferred)

  molded = samples.filter(sample => not is_open(solid, sample.spot))
  pieces = choose_pieces(solid, molded, max_pieces, preferred)
  fates = parallel.map(samples, sample => fate_of(solid, pieces, sample.spot))
  Mold { solid: copy solid, samples, pieces, fates }
}

// Plans for further samples, starting from this mold's pulls.
pub fn Mold.built_on(self, samples: [Sample], max_pieces: Size) -> Mold {
  proved require @pieces.size <= max_pieces
  proved require identical(samples.first_items(@samples.size), @samples[..])
  claim identical(result.solid, @solid) and identical(result.samples[..], samples)
  claim result.keeps_to(max_pieces, []) and result.honors(max_pieces, [])

  // Each piece is still needed. So if they fill the limit, they all stay, and there's still no
  // room.
  prove needs_each(@solid, @pieces, samples)
  plan(@solid, samples, max_pieces, @pieces)
}

// `molded` is the samples that aren't open.
fn choose_pieces(
  solid: Solid,
  molded: [Sample],
  max_pieces: Size,
  preferred: [Pull],
) -> List<Pull> {
  proved require preferred.size <= max_pieces
  claim result.size <= max_pieces
  claim every at in 0..result.size {
    any sample in molded { alone_frees(solid, result, at, sample.spot) }
  }

  claim every sample in molded {
    if is_stuck(solid, result, sample.spot) {
      is_stuck(solid, preferred, sample.spot)
        and if result.size < max_pieces and preferred.size < max_pieces {
          is_stuck(solid, candidates, sample.spot)
        }
    }
  }

  claim if preferred.size == max_pieces {
    (every pull in result { preferred.has(pull) })
      and if needs_each(solid, preferred, molded) { result == preferred }
  }

  // With no room, the verdict is on the preferred pulls alone, even if one of them is left out.
  has_room = preferred.size < max_pieces
  var tried = copy preferred
  if has_room { tried.extend(candidates) }

  reach = cast_rays(solid, molded, tried, preferred.size)
  chosen = if has_room and preferred.is_empty() {
    reach.choose(pulls.opposite_pairs(), max_pieces)
  } else {
    reach.choose_after_preferred(max_pieces)
  }

  pieces = chosen.map(at => tried[at])

  // What cover.stet claims of positions in the table then holds of the pulls themselves.
  proof table_agrees(reach, solid, molded, tried, chosen, pieces)
  proof table_agrees(reach, solid, molded, tried, reach.preferred_pulls(), preferred)
  pieces
}

// The table has a row for each of these pulls, which says just which of the samples it frees.
spec fn is_table_of(reach: Reach, solid: Solid, samples: [Sample], tried: [Pull]) -> Bool {
  reach.areas.size == samples.size and reach.frees.size == tried.size and every at, pull in tried {
    every index, sample in samples { reach.can_free(at, index) == frees(solid, pull, sample.spot) }
  }
}

fn cast_rays(solid: Solid, samples: [Sample], tried: [Pull], preferred_count: Size) -> Reach {
  proved require preferred_count <= tried.size
  claim is_table_of(result, solid, samples, tried) and result.preferred_count == preferred_count

  Reach {
    areas: samples.map(sample => sample.area),
    frees: parallel.map(tried, pull => samples.map(sample => frees(solid, pull, sample.spot))),
    preferred_count,
  }
}

// Some rows of the table leave, and alone free, the same samples as the pulls that they stand for.
proof fn table_agrees(
  reach: Reach,
  solid: Solid,
  samples: [Sample],
  tried: [Pull],
  rows: [Size],
  pieces: [Pull],
) {
  require is_table_of(reach, solid, samples, tried) and reach.has_pulls(rows)
  require pieces.size == rows.size and every at, row in rows { pieces[at] == tried[row] }
  claim every index, sample in samples {
    reach.leaves(rows, index) == is_stuck(solid, pieces, sample.spot)
  }

  claim every at in 0..rows.size {
    every index, sample in samples {
      reach.alone_frees(rows, at, index) == alone_frees(solid, pieces, at, sample.spot)
    }
  }
}

// Gives the spot to the first piece that frees it, so that the later ones stay small plugs. Two
// pieces that pull opposite ways are equal partners, and share what they both free.
pub fn fate_of(solid: Solid, pieces: [Pull], spot: Spot) -> Fate {
  claim is_true_fate(solid, pieces, spot, result)

  if is_open(solid, spot) { return :open }
  first = pieces.find_where(pull => frees(solid, pull, spot)) else return :trapped
  partner = pieces.find(pieces[first].opposite()) else return :piece(first)
  suits_partner = faces(solid, pieces[partner], spot) and frees(solid, pieces[partner], spot)
  :piece(if suits_partner { partner } else { first })
}

// The small second term only settles ties, so that two side pieces divide a flat top down its
// middle.
fn faces(solid: Solid, pull: Pull, spot: Spot) -> Bool {
  outward = (spot.point - solid.bounds.center()) / solid.bounds.longest_side()
  (spot.normal + outward / 1000.0).dot(pull.direction()) > 0
}
