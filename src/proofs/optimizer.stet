// Why the optimizer's steps give the minimum group.
part of optimizer

spec fn files_before(tally: Tally, end: Int) -> Int {
  require 0 <= end <= tally.entries.size

  tally.entries[..end].sum(entry => entry.count)
}

// The bytes that are sent if one step of this size extends `start` to this many files in all.
spec fn sent_from(start: Prefix, files: Int, size: Int) -> Int {
  start.sent + (files - start.files) * size
}

// The prefix is the empty one, or extends an earlier one by a step that has enough files.
spec fn is_linked(tally: Tally, min_group: Int, prefixes: [Prefix], at: Int) -> Bool {
  require 0 <= at < prefixes.size

  prefix = prefixes[at]
  if prefix.end > tally.entries.size or prefix.files != files_before(tally, prefix.end) {
    return false
  }

  step = prefix.last_step else return prefix.end == 0 and prefix.sent == 0
  if step.previous >= at { return false }

  start = prefixes[step.previous]
  start.end < prefix.end
    and step.size == tally.entries[prefix.end - 1].size
    and prefix.files - start.files >= min_group
    and prefix.sent == sent_from(start, prefix.files, step.size)
}

spec fn are_linked(tally: Tally, min_group: Int, prefixes: [Prefix]) -> Bool {
  every at in 0..prefixes.size { is_linked(tally, min_group, prefixes, at) }
}

// No other start that leaves enough files would have made a prefix's last step cheaper.
spec fn have_best_starts(min_group: Int, prefixes: [Prefix]) -> Bool {
  every prefix in prefixes {
    every other in prefixes {
      if prefix.last_step is some(step) and prefix.files - other.files >= min_group {
        prefix.sent <= sent_from(other, prefix.files, step.size)
      }
    }
  }
}

// The sizes of a prefix's steps, smallest first.
spec fn steps_to(prefixes: [Prefix], at: Int) -> [FileSize] {
  decreases max(at, 0)

  if 0 <= at < prefixes.size and prefixes[at].last_step is some(step) and step.previous < at {
    steps_to(prefixes, step.previous) + [step.size]
  } else {
    []
  }
}

spec fn is_run(tally: Tally, rounding: Rounding, start: Int, end: Int, size: Int) -> Bool {
  0 <= start <= end <= tally.entries.size
    and every i in start..end { rounding.pad(tally.entries[i].size) == size }
}

proof fn sizes_rise(tally: Tally, low: Int, high: Int) {
  require 0 <= low <= high < tally.entries.size
  claim low == high or tally.entries[low].size < tally.entries[high].size
}

// A prefix's last step takes the entries that the prefix before it left.
proof fn last_step_is_a_run(
  tally: Tally,
  min_group: Int,
  prefixes: [Prefix],
  at: Int,
  boundaries: Boundaries,
) {
  require are_linked(tally, min_group, prefixes), 0 <= at < prefixes.size
  require steps_to(prefixes, at).is_prefix_of(boundaries)
  claim if prefixes[at].last_step is some(step) {
    is_run(tally, :custom(boundaries), prefixes[step.previous].end, prefixes[at].end, step.size)
  }

  if prefixes[at].last_step is some(step) {
    prove is_linked(tally, min_group, prefixes, at)
    prove is_linked(tally, min_group, prefixes, step.previous)
    start = prefixes[step.previous].end
    end = prefixes[at].end
    below = steps_to(prefixes, step.previous).size
    prove below < boundaries.size and boundaries[below] == step.size
    prove if below > 0 {
      start > 0 and boundaries[below - 1] == tally.entries[start - 1].size
    }

    prove every i in start..end {
      Rounding.custom(boundaries).pad(tally.entries[i].size) == step.size
    } by {
      sizes_rise(tally, i, end - 1)
      if start > 0 { sizes_rise(tally, start - 1, i) }
      pads_to_next_boundary(boundaries, below, tally.entries[i].size)
    }
  }
}

proof fn pads_to_next_boundary(boundaries: Boundaries, at: Int, size: FileSize) {
  require 0 <= at < boundaries.size, size <= boundaries[at], at == 0 or boundaries[at - 1] < size
  claim Rounding.custom(boundaries).pad(size) == boundaries[at]
}

proof fn a_run_shares_a_group(tally: Tally, rounding: Rounding, start: Int, end: Int, size: Int) {
  require is_run(tally, rounding, start, end, size)
  claim files_padded_to(tally.entries, rounding, size)
    == files_padded_to(tally.entries[..start], rounding, size)
      + (files_before(tally, end) - files_before(tally, start))
      + files_padded_to(tally.entries[end..], rounding, size)
}

proof fn steps_give_cover(
  tally: Tally,
  min_group: Int,
  prefixes: [Prefix],
  at: Int,
  boundaries: Boundaries,
) {
  require are_linked(tally, min_group, prefixes), 0 <= at < prefixes.size
  require steps_to(prefixes, at).is_prefix_of(boundaries)
  decreases at
  claim every i in 0..prefixes[at].end {
    group_of(tally.entries, :custom(boundaries), tally.entries[i]) >= min_group
  }

  prove is_linked(tally, min_group, prefixes, at)

  if prefixes[at].last_step is some(step) {
    prove is_linked(tally, min_group, prefixes, step.previous)
    steps_give_cover(tally, min_group, prefixes, step.previous, boundaries)
    last_step_is_a_run(tally, min_group, prefixes, at, boundaries)
    a_run_shares_a_group(
      tally,
      :custom(boundaries),
      prefixes[step.previous].end,
      prefixes[at].end,
      step.size,
    )
    prove files_padded_to(tally.entries, :custom(boundaries), step.size) >= min_group
  }
}
