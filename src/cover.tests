import random

// Each row is a pull, with an x for each sample that it frees.
fn reach_of(rows: [Str]) -> Reach {
  Reach {
    areas: List.filled(rows[0].size, 1.0),
    frees: rows.map(row => row.bytes.map(mark => mark == 'x')),
  }
}

test "each pick frees the most that's still trapped" {
  reach = reach_of(["xxx....", "xxxx...", "...xx..", "....xx."])
  expect reach.choose([], 1) == [1]
  expect reach.choose([], 4) == [1, 3]
}

test "area counts, and not the number of samples" {
  expect Reach { ..reach_of(["xx.", "..x"]), areas: [1.0, 1.0, 3.0] }.choose([], 1) == [1]
}

test "a first pick that later ones make useless is dropped, and its place is used again" {
  reach = reach_of([".xxxx..", "xxx....", "...xxx.", "......x"])
  expect reach.choose([], 3) == [1, 2, 3]
}

test "a start wins only if it does no worse than plain greed" {
  reach = reach_of([".xxxx.", "xxx...", "...xxx", "x.....", ".....x"])
  expect reach.choose([[3, 4]], 2) == [1, 2]
  expect reach.choose([[1, 3]], 2) == [1, 2]
  expect reach.choose([[3, 4], [1, 2], [2, 1]], 2) == [2, 1]
  expect reach.choose([[1, 2]], 1) == [0]
}

test "a start that loses a pull doesn't reorder an equally good choice" {
  expect reach_of(["xx..", "..xx", "...x"]).choose([[0, 1], [1, 2]], 4) == [0, 1]
}

test "of two equally good choices, the one with earlier pulls wins" {
  reach = reach_of(["x...", "xx..", "..xx", "....", ".xxx"])
  expect reach.choose([[0, 4], [1, 2]], 4) == [1, 2]
}

test "no pull is picked if none frees anything" {
  expect reach_of(["..", ".."]).choose([[0, 1]], 4).is_empty()
}

type Limit = Int where 1 <= it <= 4

test "it frees at least as much as the textbook greedy" (rows: [[Bool; 9]; 6], limit: Limit) {
  var left = List.filled_by(9, sample => sample)
  for _ in 0..limit {
    best = rows.min_by(row => -left.count(sample => row[sample])) else panic("there are six rows")
    left.retain(sample => not best[sample])
  }

  reach = Reach { areas: List.filled(9, 1.0), frees: rows.map(row => row.map(cell => cell)) }
  chosen = reach.choose([[0, 1], [2, 3]], limit)
  is_freed = List.filled_by(9, sample => chosen.any(pull => rows[pull][sample]))
  expect is_freed.count(freed => not freed) <= left.size
}

test "a pick past the limit counts, if it makes an earlier one useless" {
  expect reach_of([".xxxx.", "xxx...", "...xxx"]).choose([], 2) == [1, 2]
}

type AnyLimit = Int where 1 <= it <= 8

fn Reach.freed_count(self, chosen: [Size]) -> Int { @areas.size - @trapped(chosen).size }

fn Reach.is_each_needed(self, pulls: [Size]) -> Bool {
  pulls.all(pull => @freed_count(pulls.filter(other => other != pull)) < @freed_count(pulls))
}

test "a choice that fits a limit is never missed under it" (
  seed: Int,
  limit: Limit,
  other_limit: AnyLimit,
) {
  var rng = random.new(seed)
  reach = Reach {
    areas: List.filled(12, 1.0),
    frees: List.filled_by(10, _ => List.filled_by(12, _ => rng.below(5) < 2)),
  }

  other = reach.choose([[0, 1]], other_limit)
  if other.size <= limit {
    expect reach.freed_count(reach.choose([[0, 1]], limit)) >= reach.freed_count(other)
  }
}

fn after_preferred(preferred_count: Size, rows: [Str], limit: Size) -> List<Size> {
  Reach { ..reach_of(rows), preferred_count }.choose_after_preferred(limit)
}

test "preferred pulls come first, in their order, even if others would do better" {
  rows = ["x.....", ".xx...", "..xxx.", "..xxxx", "xx....", "...xxx"]
  expect after_preferred(2, rows, 2) == [0, 1]
  expect after_preferred(2, rows, 4) == [0, 1, 3]
}

test "of preferred pulls that repeat each other, the earliest stay" {
  expect after_preferred(3, ["x.", ".x", "x."], 3) == [0, 1]
  expect after_preferred(3, ["x.", ".x", "xx"], 3) == [0, 1]
}

test "a preferred pull that frees nothing of its own is left out" {
  expect after_preferred(1, ["..", "xx"], 2) == [1]
  expect after_preferred(2, ["x.", "xx"], 2) == [1]
  expect after_preferred(1, ["x.", "xx"], 2) == [1]
}

test "a pick makes a preferred pull useless just if no other frees as much" {
  expect after_preferred(1, ["x..", "xxx", ".xx"], 4) == [0, 2]
  expect after_preferred(1, ["x..", "xxx", ".x.", "..x"], 4) == [1]
  expect after_preferred(1, ["x..", "xxx", ".x."], 2) == [1]
  expect after_preferred(1, ["x..", "xxx", ".x."], 3) == [1]
}

test "an added pull is dropped before a preferred one" {
  // Once the last is picked, either of the first two could go, but not both.
  rows = ["xx.....", "x.xxx..", "..xx.x.", ".x..x.x"]
  expect after_preferred(1, rows, 4) == [0, 2, 3]
}

test "a pick past the limit may replace an added pull, but not a preferred one" {
  expect after_preferred(1, ["......x", ".xxxx..", "xxx....", "...xxx."], 3) == [0, 2, 3]
  expect after_preferred(1, [".xxxx.", "xxx...", "...xxx"], 2) == [0, 1]
}

// Starts from the preferred pulls, and adds the one that frees the most until there's no room or
// nothing to free. Unlike the program, it never drops a pull.
fn textbook_after_preferred(rows: [List<Bool>], preferred_count: Size, limit: Size) -> List<Size> {
  var chosen: List<Size> = List.filled_by(preferred_count, pull => pull)
  while chosen.size < limit {
    left = List
      .filled_by(rows[0].size, sample => sample)
      .filter(sample => not chosen.any(pull => rows[pull][sample]))
    gains = rows.map(row => left.count(sample => row[sample]))
    best = gains.find_min_by(gain => -gain) else panic("there are rows")
    if gains[best] == 0 { break }
    chosen.push(best)
  }

  chosen
}

test "picks after preferred pulls are the textbook's, unless one is useless" (
  seed: Int,
  limit: Limit,
) {
  var rng = random.new(seed)
  for preferred_count in 1..=limit {
    rows = List.filled_by(10, _ => List.filled_by(16, _ => rng.below(5) < 2))
    reach = Reach { areas: List.filled(16, 1.0), frees: rows, preferred_count }
    (chosen, textbook) =
      (reach.choose_after_preferred(limit), textbook_after_preferred(rows, preferred_count, limit))
    expect reach.freed_count(chosen) >= reach.freed_count(textbook[..preferred_count])
    (preferred, added) = (
      chosen.filter(pull => pull < preferred_count),
      chosen.filter(pull => pull >= preferred_count),
    )
    expect chosen == preferred.sorted() + added

    if reach.is_each_needed(textbook) {
      expect preferred.size == preferred_count
      expect chosen == textbook or reach.freed_count(chosen) > reach.freed_count(textbook)
    }
  }
}

// Some pulls free far more than others, so that a preferred one is often made useless.
fn uneven_rows(seed: Int) -> List<List<Bool>> {
  var rng = random.new(seed)
  List.filled_by(10, _ => {
    share = 1 + rng.below(4)
    List.filled_by(12, _ => rng.below(6) < share)
  })
}

// No two sets of these samples have the same area, so the way that ties go can't matter. Dropping
// a useless pull traps nothing, and only makes room for more of the same picks.
test "keeping a preferred pull never makes a pick free less" (seed: Int, limit: Limit) {
  (rows, areas) = (uneven_rows(seed), List.filled_by(12, sample => 1 << sample))
  for preferred_count in 1..=limit {
    var left: List<Size> = List.filled_by(12, sample => sample), outcomes = List<List<Size>>()
    for pick in 0..limit + rows.size {
      most = rows.max_by(row => left.filter(sample => row[sample]).sum(sample => areas[sample]))
      row = if pick < preferred_count { rows[pick] } else { most else panic("there are rows") }
      left.retain(sample => not row[sample])
      if pick + 1 >= limit { outcomes.push(left) }
    }

    reach = Reach { areas: areas.map(area => F64(area)), frees: rows, preferred_count }
    expect outcomes.has(reach.trapped(reach.choose_after_preferred(limit)))
  }
}

test "preferred pulls all stay, if a pick that frees the most lets them" (
  seed: Int,
  preferred_count: Limit,
) {
  reach = Reach { areas: List.filled(12, 1.0), frees: uneven_rows(seed), preferred_count }
  preferred = reach.preferred_pulls()
  molds = List.filled_by(10, pull => preferred + [pull])
  most = molds.map(pulls => reach.freed_count(pulls)).max()
  if molds.any(pulls => reach.freed_count(pulls) == most and reach.is_each_needed(pulls)) {
    expect reach.choose_after_preferred(preferred_count + 1).first_items(preferred_count)
      == preferred[..]
  }
}
