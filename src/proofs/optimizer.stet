// Why the optimizer's steps give the minimum group, and no others give it for less.
part of optimizer

spec fn files_before(tally: Tally, end: Int) -> Int {
  require 0 <= end <= tally.entries.size

  tally.entries[..end].sum(entry => entry.count)
}

spec fn sent_before(tally: Tally, rounding: Rounding, end: Int) -> Int {
  require 0 <= end <= tally.entries.size

  tally.entries[..end].sum(entry => rounding.pad(entry.size) * entry.count)
}

// The bytes that are sent if one step of this size extends `start` to this many files in all.
spec fn sent_from(start: Prefix, files: Int, size: Int) -> Int {
  start.cost + (files - start.files) * size
}

// The prefix is the empty one, or extends an earlier one by a step that has enough files.
spec fn is_linked(tally: Tally, min_group: Int, prefixes: [Prefix], at: Int) -> Bool {
  require 0 <= at < prefixes.size

  prefix = prefixes[at]
  if prefix.end > tally.entries.size or prefix.files != files_before(tally, prefix.end) {
    return false
  }

  step = prefix.last_step else return prefix.end == 0 and prefix.cost == 0
  if step.previous >= at { return false }

  start = prefixes[step.previous]
  start.end < prefix.end
    and step.size == tally.entries[prefix.end - 1].size
    and prefix.files - start.files >= min_group
    and prefix.cost == sent_from(start, prefix.files, step.size)
}

spec fn are_linked(tally: Tally, min_group: Int, prefixes: [Prefix]) -> Bool {
  every at in 0..prefixes.size { is_linked(tally, min_group, prefixes, at) }
}

// No other start that leaves enough files would have made a prefix's last step cheaper.
spec fn have_best_starts(min_group: Int, prefixes: [Prefix]) -> Bool {
  every prefix in prefixes {
    every other in prefixes {
      if prefix.last_step is some(step) and prefix.files - other.files >= min_group {
        prefix.cost <= sent_from(other, prefix.files, step.size)
      }
    }
  }
}

// No prefix of the first `done` entries is left out if it has enough files.
spec fn are_complete(tally: Tally, min_group: Int, prefixes: [Prefix], done: Int) -> Bool {
  done <= tally.entries.size and every end in 0..done + 1 {
    if end == 0 or files_before(tally, end) >= min_group {
      any prefix in prefixes { prefix.end == end }
    }
  }
}

// The sizes of a prefix's steps, smallest first.
spec fn steps_to(prefixes: [Prefix], at: Int) -> [FileSize] {
  decreases max(at, 0)

  if 0 <= at < prefixes.size and prefixes[at].last_step is some(step) and step.previous < at {
    steps_to(prefixes, step.previous) + [step.size]
  } else {
    []
  }
}

proof fn steps_rise(tally: Tally, min_group: Int, prefixes: [Prefix], at: Int) {
  spec steps = steps_to(prefixes, at)

  require are_linked(tally, min_group, prefixes), 0 <= at < prefixes.size
  decreases at

  claim every i in 1..steps.size { steps[i - 1] < steps[i] }

  if prefixes[at].last_step is some(step) { steps_rise(tally, min_group, prefixes, step.previous) }
}

spec fn is_run(tally: Tally, rounding: Rounding, start: Int, end: Int, size: Int) -> Bool {
  0 <= start <= end <= tally.entries.size
    and every i in start..end { rounding.pad(tally.entries[i].size) == size }
}

// A prefix's last step takes the entries that the prefix before it left.
proof fn last_step_is_a_run(
  tally: Tally,
  min_group: Int,
  prefixes: [Prefix],
  at: Int,
  boundaries: Boundaries,
) {
  require are_linked(tally, min_group, prefixes), 0 <= at < prefixes.size
  require steps_to(prefixes, at).is_prefix_of(boundaries)
  claim if prefixes[at].last_step is some(step) {
    is_run(tally, :custom(boundaries), prefixes[step.previous].end, prefixes[at].end, step.size)
  }

  if prefixes[at].last_step is some(step) {
    start = prefixes[step.previous].end
    end = prefixes[at].end
    below = steps_to(prefixes, step.previous).size

    prove every i in start..end {
      Rounding.custom(boundaries).pad(tally.entries[i].size) == step.size
    } by {
      pads_to_next_boundary(boundaries, below, tally.entries[i].size)
    }
  }
}

proof fn pads_to_next_boundary(boundaries: Boundaries, at: Int, size: FileSize) {
  require 0 <= at < boundaries.size, size <= boundaries[at], at == 0 or boundaries[at - 1] < size
  claim Rounding.custom(boundaries).pad(size) == boundaries[at]
}

proof fn a_run_shares_a_group(tally: Tally, rounding: Rounding, start: Int, end: Int, size: Int) {
  require is_run(tally, rounding, start, end, size)
  claim files_padded_to(tally.entries, rounding, size)
    == files_padded_to(tally.entries[..start], rounding, size)
      + (files_before(tally, end) - files_before(tally, start))
      + files_padded_to(tally.entries[end..], rounding, size)
}

proof fn cost_of_a_run(tally: Tally, rounding: Rounding, start: Int, end: Int, size: Int) {
  require is_run(tally, rounding, start, end, size)
  decreases end - start
  claim sent_before(tally, rounding, end)
    == sent_before(tally, rounding, start)
      + (files_before(tally, end) - files_before(tally, start)) * size

  if start < end { cost_of_a_run(tally, rounding, start, end - 1, size) }
}

// Padding a prefix's files to its steps gives them cover, at the cost that was recorded for it.
proof fn steps_give_cover(
  tally: Tally,
  min_group: Int,
  prefixes: [Prefix],
  at: Int,
  boundaries: Boundaries,
) {
  require are_linked(tally, min_group, prefixes), 0 <= at < prefixes.size
  require steps_to(prefixes, at).is_prefix_of(boundaries)
  decreases at
  claim every i in 0..prefixes[at].end {
    group_of(tally.entries, :custom(boundaries), tally.entries[i]) >= min_group
  }

  claim prefixes[at].cost == sent_before(tally, :custom(boundaries), prefixes[at].end)

  if prefixes[at].last_step is some(step) {
    prove is_linked(tally, min_group, prefixes, step.previous)
    steps_give_cover(tally, min_group, prefixes, step.previous, boundaries)
    last_step_is_a_run(tally, min_group, prefixes, at, boundaries)
    start = prefixes[step.previous].end
    a_run_shares_a_group(tally, :custom(boundaries), start, prefixes[at].end, step.size)
    cost_of_a_run(tally, :custom(boundaries), start, prefixes[at].end, step.size)
  }
}

// No step has files on both sides of this position.
spec fn is_between_steps(tally: Tally, rounding: Rounding, at: Int) -> Bool {
  at == 0
    or at == tally.entries.size
    or (0 < at < tally.entries.size
      and rounding.pad(tally.entries[at - 1].size) != rounding.pad(tally.entries[at].size))
}

// Goes back from `end` over the entries that are padded to this size.
spec fn run_start(tally: Tally, rounding: Rounding, end: Int, size: Int) -> Int {
  require 0 <= end <= tally.entries.size
  claim is_run(tally, rounding, result, end, size)
  claim result == 0 or rounding.pad(tally.entries[result - 1].size) != size

  if end == 0 or rounding.pad(tally.entries[end - 1].size) != size { return end }
  run_start(tally, rounding, end - 1, size)
}

proof fn padded_sizes_rise(tally: Tally, rounding: Rounding, low: Int, high: Int) {
  require 0 <= low <= high < tally.entries.size
  claim rounding.pad(tally.entries[low].size) <= rounding.pad(tally.entries[high].size)
}

proof fn a_whole_run_is_a_group(tally: Tally, rounding: Rounding, start: Int, end: Int, size: Int) {
  require start < end, is_run(tally, rounding, start, end, size)
  require is_between_steps(tally, rounding, start), is_between_steps(tally, rounding, end)
  claim files_padded_to(tally.entries, rounding, size)
    == files_before(tally, end) - files_before(tally, start)

  prove every i in 0..start { rounding.pad(tally.entries[i].size) < size }

  prove every i in end..tally.entries.size { rounding.pad(tally.entries[i].size) > size } by {
    padded_sizes_rise(tally, rounding, end, i)
  }

  a_run_shares_a_group(tally, rounding, start, end, size)
}

// Any rounding that gives cover divides the entries into runs that the search has considered.
proof fn no_rounding_beats_the_prefixes(
  tally: Tally,
  min_group: GroupSize,
  prefixes: [Prefix],
  other: Rounding,
  end: Int,
) {
  require are_linked(tally, min_group, prefixes), have_best_starts(min_group, prefixes)
  require are_complete(tally, min_group, prefixes, tally.entries.size)
  require gives_cover(tally.entries, other, min_group), is_between_steps(tally, other, end)
  decreases end
  claim any prefix in prefixes {
    prefix.end == end and prefix.cost <= sent_before(tally, other, end)
  }

  if end > 0 {
    size = other.pad(tally.entries[end - 1].size)
    start = run_start(tally, other, end, size)
    a_whole_run_is_a_group(tally, other, start, end, size)
    cost_of_a_run(tally, other, start, end, size)
    no_rounding_beats_the_prefixes(tally, min_group, prefixes, other, start)
    prove group_of(tally.entries, other, tally.entries[end - 1]) >= min_group
    if prefixes.find_where(prefix => prefix.end == end) is some(at)
        and prefixes.find_where(
          prefix => prefix.end == start and prefix.cost <= sent_before(tally, other, start)
        ) is some(previous) {
      prove is_linked(tally, min_group, prefixes, at)
      prove is_linked(tally, min_group, prefixes, previous)
      prove prefixes[at].cost <= sent_from(prefixes[previous], prefixes[at].files, size)
    }
  }
}

proof fn steps_are_cheapest(
  tally: Tally,
  min_group: GroupSize,
  prefixes: [Prefix],
  boundaries: Boundaries,
) {
  require are_linked(tally, min_group, prefixes), have_best_starts(min_group, prefixes)
  require are_complete(tally, min_group, prefixes, tally.entries.size)
  require files_rise(prefixes),
    prefixes.size > 0,
    prefixes[prefixes.size - 1].end == tally.entries.size
  require boundaries == steps_to(prefixes, prefixes.size - 1)
  claim is_cheapest_cover(tally.entries, :custom(boundaries), min_group, none)

  steps_give_cover(tally, min_group, prefixes, prefixes.size - 1, boundaries)
  prove every other: Rounding {
    if gives_cover(tally.entries, other, min_group) {
      padding_on(tally.entries, :custom(boundaries)) <= padding_on(tally.entries, other)
    }
  } by {
    no_rounding_beats_the_prefixes(tally, min_group, prefixes, other, tally.entries.size)
  }
}
