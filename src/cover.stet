// Picks a few pulls that between them free the most samples. There's no geometry here: pulls and
// samples are positions in a table.
import math

// `frees[pull][sample]` says whether that sample's path along that pull is clear. The first
// `preferred_count` pulls are preferred: a choice starts from them, and keeps them where it can.
pub data Reach { areas: List<F64>, frees: List<List<Bool>>, preferred_count: Size = 0 }
  where preferred_count <= frees.size and every row in frees { row.size == areas.size }

pub spec fn Reach.has_pulls(self, chosen: [Size]) -> Bool {
  every pull in chosen { pull < @frees.size }
}

pub spec fn Reach.can_free(self, pull: Int, sample: Int) -> Bool {
  0 <= pull < @frees.size and 0 <= sample < @frees[pull].size and @frees[pull][sample]
}

// Of the chosen pulls, just the one at this position frees the sample.
pub spec fn Reach.alone_frees(self, chosen: [Size], at: Int, sample: Int) -> Bool {
  every other, pull in chosen { @can_free(pull, sample) == (other == at) }
}

pub spec fn Reach.needs_each(self, chosen: [Size]) -> Bool {
  every at in 0..chosen.size {
    any sample in 0..@areas.size { @alone_frees(chosen, at, sample) }
  }
}

pub spec fn Reach.leaves(self, chosen: [Size], sample: Int) -> Bool {
  every pull in chosen { not @can_free(pull, sample) }
}

pub spec fn Reach.frees_all_it_can(self, chosen: [Size]) -> Bool {
  every sample in 0..@areas.size {
    if @leaves(chosen, sample) {
      every pull in 0..@frees.size { not @can_free(pull, sample) }
    }
  }
}

pub spec fn Reach.frees_as_much(self, chosen: [Size], others: [Size]) -> Bool {
  every sample in 0..@areas.size {
    if @leaves(chosen, sample) { @leaves(others, sample) }
  }
}

// Picks greedily from nothing, and again from each start, which is a list of first picks, because
// the pull that frees the most by itself often belongs to no good mold. A start that's kept whole
// wins a tie, so that its pulls come first.
pub fn Reach.choose(self, starts: [List<Size>], limit: Size) -> List<Size> {
  require every start in starts {
    every pull in start { pull < @frees.size }
  }

  claim @has_pulls(result) and result.size <= limit
  claim @needs_each(result)
  claim result.size == limit or @frees_all_it_can(result)

  var best = @complete([], limit)
  for start in starts {
    if start.size > limit { continue }
    chosen = @complete(start, limit)
    (cost, best_cost) = (@cost(chosen), @cost(best))
    is_whole = chosen.first_items(start.size) == start[..]
    if cost < best_cost or (cost == best_cost and is_whole) { best = chosen }
  }

  best
}

// Picks greedily from the preferred pulls, and tries no other start.
pub fn Reach.choose_after_preferred(self, limit: Size) -> List<Size> {
  require @preferred_count <= limit
  claim @has_pulls(result) and result.size <= limit
  claim @needs_each(result)
  claim result.size == limit or @frees_all_it_can(result)
  spec preferred = @preferred_pulls()
  claim @frees_as_much(result, preferred)
  claim if @needs_each(preferred) and @frees_all_it_can(preferred) { result == preferred }

  @complete(@preferred_pulls(), limit)
}

pub fn Reach.preferred_pulls(self) -> List<Size> { List.filled_by(@preferred_count, pull => pull) }

// Picking goes on to this many pulls whatever the limit, which is the most that a potter can allow.
const most_picks = 8

// Keeps adding the pull that frees the most new area, and returns the last choice that fitted the
// limit. It looks past the limit, since a later pull may make room by replacing earlier ones.
fn Reach.complete(self, start: [Size], limit: Size) -> List<Size> {
  proved require @has_pulls(start) and start.size <= limit
  claim @has_pulls(result) and result.size <= limit
  claim @needs_each(result)
  claim result.size == limit or @frees_all_it_can(result)
  claim @frees_as_much(result, start)
  claim if @needs_each(start) and @frees_all_it_can(start) { result == start }

  var chosen = @without_spares(start)
  var fitting = copy chosen
  while chosen.size < max(limit, most_picks) {
    invariant if chosen.size <= limit { fitting == chosen } else { fitting.size == limit }
    invariant @frees_as_much(chosen, start) and @frees_as_much(fitting, start)

    next = @best_addition(chosen) else break

    // A preferred pull never makes way for a pick that there's no room for.
    if chosen.size >= limit and not @keeps_preferred(chosen, next) { break }
    chosen.push(next)
    chosen = @without_spares(chosen)
    if chosen.size <= limit { fitting = chosen }
  }

  fitting
}

// Later pulls may free all that an earlier one did, which leaves it nothing to do.
fn Reach.without_spares(self, pulls: [Size]) -> List<Size> {
  proved require @has_pulls(pulls)
  claim @has_pulls(result) and result.size <= pulls.size
  claim @needs_each(result) and @frees_as_much(result, pulls)
  claim if @needs_each(pulls) { result == pulls }

  var chosen = copy pulls
  while @find_spare(chosen) is some(at) { _ = chosen.remove(at) }
  chosen
}

// A preferred pull goes only if no other can, and the last of them goes first.
fn Reach.find_spare(self, chosen: [Size]) -> Size? {
  proved require @has_pulls(chosen)
  claim if result is some(at) { at < chosen.size } else { @needs_each(chosen) }
  claim if result is some(at) {
    every sample in 0..@areas.size { not @alone_frees(chosen, at, sample) }
  }

  for at in 0..chosen.size {
    if chosen[at] >= @preferred_count and @find_own_sample(chosen, at) is none { return at }
  }

  for at in reverse 0..chosen.size {
    if chosen[at] < @preferred_count and @find_own_sample(chosen, at) is none { return at }
  }

  none
}

fn Reach.find_own_sample(self, chosen: [Size], at: Size) -> Size? {
  proved require @has_pulls(chosen)
  claim if result is some(sample) { sample < @areas.size and @alone_frees(chosen, at, sample) }
  claim if result is none {
    every sample in 0..@areas.size { not @alone_frees(chosen, at, sample) }
  }

  for sample in 0..@areas.size {
    if @is_own_sample(chosen, at, sample) { return sample }
  }

  none
}

fn Reach.is_own_sample(self, chosen: [Size], at: Size, sample: Size) -> Bool {
  proved require @has_pulls(chosen) and sample < @areas.size
  claim result == @alone_frees(chosen, at, sample)

  for other, pull in chosen {
    if @frees[pull][sample] != (other == at) { return false }
  }

  true
}

// Whether the preferred pulls would all stay, if this one were added.
fn Reach.keeps_preferred(self, chosen: [Size], next: Size) -> Bool {
  proved require @has_pulls(chosen) and next < @frees.size

  if not chosen.any(pull => pull < @preferred_count) { return true }
  kept = @without_spares(chosen + [next])
  chosen.all(pull => pull >= @preferred_count or kept.has(pull))
}

// The pull that frees the most trapped area. Of equals, one that keeps the preferred pulls comes
// first.
fn Reach.best_addition(self, chosen: [Size]) -> Size? {
  proved require @has_pulls(chosen)
  claim if result is some(pull) { pull < @frees.size } else { @frees_all_it_can(chosen) }
  claim if @frees_all_it_can(chosen) { result is none }

  trapped = @trapped(chosen)
  var best: Size? = none, best_gain = 0.0, best_keeps = false
  for pull, row in @frees {
    if not trapped.any(sample => row[sample]) { continue }
    gain = math.sum_of(trapped, sample => if row[sample] { @areas[sample] } else { 0.0 })
    may_win = gain > best_gain or (gain == best_gain and not best_keeps)
    if best is not none and not may_win { continue }
    keeps = @keeps_preferred(chosen, pull)
    if best is none or (gain, keeps) > (best_gain, best_keeps) {
      best = pull
      best_gain = gain
      best_keeps = keeps
    }
  }

  best
}

fn Reach.trapped(self, chosen: [Size]) -> List<Size> {
  claim every sample in 0..@areas.size {
    if @leaves(chosen, sample) { result.has(sample) }
  }

  claim every sample in result { sample < @areas.size and @leaves(chosen, sample) }

  var trapped = List<Size>()
  for sample in 0..@areas.size {
    if not chosen.any(pull => @frees[pull][sample]) { trapped.push(sample) }
  }

  trapped
}

// The least trapped area wins, then the fewest pulls, and then those that are listed earliest.
fn Reach.cost(self, chosen: [Size]) -> (F64, Int, Int) {
  (math.sum_of(@trapped(chosen), sample => @areas[sample]), chosen.size, chosen.sum())
}
