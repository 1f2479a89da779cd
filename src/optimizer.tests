import random
import ./exhaustive { all_outcomes }
import ./limits { Limits }
import ./plan { Plan }
import ./samples { SmallCap, SmallRows, plain_rows, small_tally, tally_of }
import ./tally { Entry, max_size }

test "from a step for each size to one step for all" {
  expect cheapest_boundaries(small_tally(), 1) == [90, 100, 120, 130, 200, 250]
  expect cheapest_boundaries(small_tally(), 5) == [100, 130, 250]
  expect cheapest_boundaries(small_tally(), 15) == [250]
}

test "a step isn't closed just because it has enough files" {
  expect cheapest_boundaries(tally_of([(1, 2), (2, 1), (1000, 2)]), 2) == [2, 1000]
}

test "the largest sizes and counts" {
  half = Int.max_value() / 2
  tally = tally_of([(0, half), (max_size - 1, half), (max_size, 1)])
  expect cheapest_boundaries(tally, half) == [0, max_size]
  expect cheapest_boundaries(tally, 1, 2) == [0, max_size]
  expect cheapest_boundaries(tally, 1, 1) == [max_size]
}

test "from a cap of one step to a cap that changes nothing" {
  expect cheapest_boundaries(small_tally(), 3, 1) == [250]
  expect cheapest_boundaries(small_tally(), 3, 2) == [130, 250]
  expect cheapest_boundaries(small_tally(), 3, 3) == [100, 130, 250]
  expect cheapest_boundaries(small_tally(), 3, each(4, 5, Int.max_value())) == [100, 120, 200, 250]
}

// Each step from the fifth to the eighth saves one byte, so no price singles out five to seven.
test "among equally cheap steps, the last starts as early as it can" {
  tally = tally_of([(1, 1), (2, 1), (3, 1), (4, 1), (5, 1), (6, 1), (7, 1), (8, 1)])
  expect cheapest_boundaries(tally, 1, 3) == [2, 5, 8]
  expect cheapest_boundaries(tally, 1, 5) == [1, 2, 4, 6, 8]
  expect cheapest_boundaries(tally, 1, 7) == [1, 2, 3, 4, 5, 6, 8]
}

test "no steps within the cap give the same cover for less, or start earlier for the same" (
  rows: SmallRows,
  choice: u8,
  max_steps: SmallCap?,
) {
  tally = tally_of(rows)
  min_group = 1 + Int(choice) % tally.files
  for group in [1, min_group] {
    best = all_outcomes(plain_rows(rows))
      .filter(way => way.smallest_group >= group and way.steps.size <= (max_steps else rows.size))
      .min_by(way => (way.padding, way.steps.reversed()))
    expect cheapest_boundaries(tally, group, max_steps).map(size => Int(size)) == best?.steps
  }
}

data Way { padding: i128, steps: List<FileSize> }

// Tries every start for a step that ends with entries[end]. `before[start]` is the best way to pad
// the entries below that start.
fn plain_last_step(entries: [Entry], min_group: Int, before: [Way?], end: Int) -> Way? {
  var options = List<(i128, Int)>(), files = 0, padding: i128 = 0
  for start in reverse 0..end + 1 {
    files += entries[start].count
    padding += i128(entries[start].count) * (entries[end].size - entries[start].size)
    if files >= min_group and before[start] is some(way) {
      options.push((way.padding + padding, start))
    }
  }

  (least, earliest) = try options.min()
  Way { padding: least, steps: (try before[earliest]).steps + [entries[end].size] }
}

fn plain_best(entries: [Entry], min_group: Int) -> Way? {
  var best: List<Way?> = [Way { padding: 0, steps: [] }]
  for end in 0..entries.size { best.push(plain_last_step(entries, min_group, best, end)) }
  best[entries.size]
}

fn uneven_tally(seed: Int, rows: Size, size_bits: Int, count_bits: Int) -> Tally {
  var rng = random.new(seed)
  Tally(List.filled_by(rows, _ => {
    Entry {
      size: rng.below(2 << rng.below(size_bits)),
      count: 1 + rng.below(1 << rng.below(count_bits)),
    }
  }))
}

test "agrees with the plain search on long, uneven tallies" {
  (size_bits, count_bits) = each((20, 10), (62, 56))
  tally = uneven_tally(each(0..100), 200, size_bits, count_bits)
  for min_group in [2, 30, 500, tally.files / 5, tally.files / 2] {
    limits = Limits { header: 0, ceiling: :bytes(0), min_group }
    plan = Plan(tally, :listed(cheapest_boundaries(tally, min_group)), limits)
    expect plan.smallest_group >= min_group
    expect plan.padding == plain_best(tally.entries, min_group)?.padding
  }
}

// The tallies with the smallest numbers are full of ties.
test "agrees at every cap with a plain search that allows one more step at a time" {
  (size_bits, count_bits) = each((7, 1), (8, 2), (20, 10), (62, 56))
  tally = uneven_tally(each(0..20), 60, size_bits, count_bits)
  entries = tally.entries
  for min_group in [1, 2, 3, 1 + tally.files / 12] {
    var best = List<Way?>.filled(entries.size + 1, none)
    best[0] = Way { padding: 0, steps: [] }
    for cap in 1..=entries.size {
      for end in reverse 0..entries.size {
        best[end + 1] = plain_last_step(entries, min_group, best, end)
      }

      expect best[entries.size]?.steps == cheapest_boundaries(tally, min_group, cap)
    }
  }
}
