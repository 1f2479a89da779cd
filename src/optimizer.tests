import random
import ./exhaustive { all_outcomes, outcome_of }
import ./limits { Limits }
import ./plan { Plan }
import ./samples { SmallRows, generated_tally, plain_rows, small_tally, tally_of }
import ./tally { Entry, max_size }

test "from a step for each size to one step for all" {
  expect cheapest_boundaries(small_tally(), 1) == [90, 100, 120, 130, 200, 250]
  expect cheapest_boundaries(small_tally(), 5) == [100, 130, 250]
  expect cheapest_boundaries(small_tally(), 15) == [250]
}

test "a step isn't closed just because it has enough files" {
  expect cheapest_boundaries(tally_of([(1, 2), (2, 1), (1000, 2)]), 2) == [2, 1000]
}

test "the largest sizes and counts" {
  half = Int.max_value() / 2
  tally = tally_of([(0, half), (max_size - 1, half), (max_size, 1)])
  expect cheapest_boundaries(tally, half) == [0, max_size]
}

test "no steps give the same cover for less" (rows: SmallRows, choice: u8) {
  tally = generated_tally(rows)
  min_group = 1 + Int(choice) % tally.files
  steps = cheapest_boundaries(tally, min_group).map(size => Int(size))
  found = outcome_of(plain_rows(rows), steps)

  expect found.smallest_group >= min_group
  for other in all_outcomes(plain_rows(rows)) {
    expect other.smallest_group < min_group or other.padding >= found.padding
  }
}

// Tries every start for every step.
fn plain_least_padding(entries: [Entry], min_group: Int) -> i128? {
  var least: List<i128?> = [0]
  for end, top in entries {
    var options = List<i128>(), files = 0, padding: i128 = 0
    for start in reverse 0..end + 1 {
      files += entries[start].count
      padding += i128(entries[start].count) * (top.size - entries[start].size)
      if files >= min_group and least[start] is some(before) { options.push(before + padding) }
    }

    least.push(options.min())
  }

  least[entries.size]
}

test "agrees with the plain search on long, uneven tallies" {
  var rng = random.new(each(0..100))
  (size_bits, count_bits) = each((20, 10), (62, 56))
  tally = Tally(List.filled_by(200, _ => {
    Entry {
      size: rng.below(2 << rng.below(size_bits)),
      count: 1 + rng.below(1 << rng.below(count_bits)),
    }
  }))

  for min_group in [2, 30, 500, tally.files / 5, tally.files / 2] {
    limits = Limits { header: 0, ceiling: :bytes(0), min_group }
    plan = Plan(tally, :custom(cheapest_boundaries(tally, min_group)), limits)
    expect plan.smallest_group >= min_group
    expect plan.padding == plain_least_padding(tally.entries, min_group)
  }
}
