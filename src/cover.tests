import random

// Each row is a pull, with an x for each sample that it frees.
fn reach_of(rows: [Str]) -> Reach {
  Reach {
    areas: List.filled(rows[0].size, 1.0),
    frees: rows.map(row => row.bytes.map(mark => mark == 'x')),
  }
}

test "each pick frees the most that's still trapped" {
  reach = reach_of(["xxx....", "xxxx...", "...xx..", "....xx."])
  expect reach.choose([], 1) == [1]
  expect reach.choose([], 4) == [1, 3]
}

test "area counts, and not the number of samples" {
  expect Reach { ..reach_of(["xx.", "..x"]), areas: [1.0, 1.0, 3.0] }.choose([], 1) == [1]
}

test "a first pick that later ones make useless is dropped, and its place is used again" {
  reach = reach_of([".xxxx..", "xxx....", "...xxx.", "......x"])
  expect reach.choose([], 3) == [1, 2, 3]
}

test "an opening wins only if it does no worse than plain greed" {
  reach = reach_of([".xxxx.", "xxx...", "...xxx", "x.....", ".....x"])
  expect reach.choose([[3, 4]], 2) == [1, 2]
  expect reach.choose([[1, 3]], 2) == [1, 2]
  expect reach.choose([[3, 4], [1, 2], [2, 1]], 2) == [2, 1]
  expect reach.choose([[1, 2]], 1) == [0]
}

test "an opening that loses a pull doesn't reorder an equally good choice" {
  expect reach_of(["xx..", "..xx", "...x"]).choose([[0, 1], [1, 2]], 4) == [0, 1]
}

test "of two equally good choices, the one with earlier pulls wins" {
  reach = reach_of(["x...", "xx..", "..xx", "....", ".xxx"])
  expect reach.choose([[0, 4], [1, 2]], 4) == [1, 2]
}

test "no pull is picked if none frees anything" {
  expect reach_of(["..", ".."]).choose([[0, 1]], 4).is_empty()
}

type Limit = Int where 1 <= it <= 4

test "it frees at least as much as the textbook greedy" (rows: [[Bool; 9]; 6], limit: Limit) {
  var left = List.filled_by(9, sample => sample)
  for _ in 0..limit {
    best = rows.min_by(row => -left.count(sample => row[sample])) else panic("there are six rows")
    left.retain(sample => not best[sample])
  }

  reach = Reach { areas: List.filled(9, 1.0), frees: rows.map(row => row.map(cell => cell)) }
  chosen = reach.choose([[0, 1], [2, 3]], limit)
  is_freed = List.filled_by(9, sample => chosen.any(pull => rows[pull][sample]))
  expect is_freed.count(freed => not freed) <= left.size
}

test "a pick past the limit counts, if it makes an earlier one useless" {
  expect reach_of([".xxxx.", "xxx...", "...xxx"]).choose([], 2) == [1, 2]
}

type AnyLimit = Int where 1 <= it <= 8

fn Reach.freed_count(self, chosen: [Size]) -> Int { @areas.size - @trapped(chosen).size }

test "a choice that fits a limit is never missed under it" (
  seed: Int,
  limit: Limit,
  other_limit: AnyLimit,
) {
  var rng = random.new(seed)
  reach = Reach {
    areas: List.filled(12, 1.0),
    frees: List.filled_by(10, _ => List.filled_by(12, _ => rng.below(5) < 2)),
  }

  other = reach.choose([[0, 1]], other_limit)
  if other.size <= limit {
    expect reach.freed_count(reach.choose([[0, 1]], limit)) >= reach.freed_count(other)
  }
}
