// Why the optimizer's steps give the minimum group, and no others give it for less.
part of optimizer

pub spec fn rounding_to(boundaries: Boundaries) -> Rounding {
  Rounding { scale: :listed(boundaries) }
}

spec fn files_before(tally: Tally, end: Int) -> Int {
  require 0 <= end <= tally.entries.size

  tally.entries[..end].sum(entry => entry.count)
}

spec fn sent_before(tally: Tally, rounding: Rounding, end: Int) -> Int {
  require 0 <= end <= tally.entries.size

  tally.entries[..end].sum(entry => rounding.pad(entry.size) * entry.count)
}

spec fn cost_before(tally: Tally, rounding: Rounding, price: Price, end: Int) -> Int {
  require 0 <= end <= tally.entries.size

  sent_before(tally, rounding, end) + price * steps_used(tally.entries[..end], rounding)
}

// The cost if one step of this size extends `start` to this many files in all.
spec fn cost_from(start: Prefix, files: Int, size: Int, price: Price) -> Int {
  start.cost + (files - start.files) * size + price
}

// The step has enough files, and extends an earlier prefix to this one at just this one's cost.
spec fn is_step_to(
  tally: Tally,
  min_group: Int,
  price: Price,
  prefixes: [Prefix],
  at: Int,
  step: LastStep,
) -> Bool {
  if not (step.previous < at < prefixes.size) { return false }

  start = prefixes[step.previous]
  prefix = prefixes[at]
  start.end < prefix.end <= tally.entries.size
    and step.size == tally.entries[prefix.end - 1].size
    and prefix.files - start.files >= min_group
    and prefix.cost == cost_from(start, prefix.files, step.size, price)
}

// The prefix is the empty one, or extends an earlier one by a step that has enough files.
spec fn is_linked(tally: Tally, min_group: Int, price: Price, prefixes: [Prefix], at: Int) -> Bool {
  require 0 <= at < prefixes.size

  prefix = prefixes[at]
  if prefix.end > tally.entries.size or prefix.files != files_before(tally, prefix.end) {
    return false
  }

  step = prefix.last_step
    else return at == 0 and prefix.end == 0 and prefix.cost == 0 and prefix.steps == 0
  is_step_to(tally, min_group, price, prefixes, at, step)
    and prefix.steps == prefixes[step.previous].steps + 1
}

spec fn are_linked(tally: Tally, min_group: Int, price: Price, prefixes: [Prefix]) -> Bool {
  every at in 0..prefixes.size { is_linked(tally, min_group, price, prefixes, at) }
}

// No other start that leaves enough files would have made a prefix's last step cheaper, and any
// earlier one would have made it dearer.
spec fn have_best_starts(min_group: Int, price: Price, prefixes: [Prefix]) -> Bool {
  every prefix in prefixes {
    every at, other in prefixes {
      if prefix.last_step is some(step) and prefix.files - other.files >= min_group {
        margin = if at < step.previous { 1 } else { 0 }
        prefix.cost + margin <= cost_from(other, prefix.files, step.size, price)
      }
    }
  }
}

// After the empty prefix, each has one more entry, and the last has `done`.
spec fn are_consecutive(prefixes: [Prefix], done: Int) -> Bool {
  every at in 1..prefixes.size { prefixes[at].end == done - (prefixes.size - 1 - at) }
}

// No prefix of the first `done` entries is left out if it has enough files.
spec fn are_complete(tally: Tally, min_group: Int, prefixes: [Prefix], done: Int) -> Bool {
  done <= tally.entries.size and every end in 0..done + 1 {
    if end == 0 or files_before(tally, end) >= min_group {
      any prefix in prefixes { prefix.end == end }
    }
  }
}

spec fn are_cheapest(tally: Tally, min_group: Int, price: Price, prefixes: [Prefix]) -> Bool {
  prefixes.size > 1
    and are_linked(tally, min_group, price, prefixes)
    and files_rise(prefixes)
    and have_best_starts(min_group, price, prefixes)
    and are_consecutive(prefixes, tally.entries.size)
    and are_complete(tally, min_group, prefixes, tally.entries.size)
}

spec fn Search.is_for(self, tally: Tally, min_group: Int) -> Bool {
  identical(@tally, tally) and @min_group == min_group
}

// The sizes of the `left` steps that are read back from this position, smallest first.
spec fn steps_to(cheap: Search, dear: Search, at: Int, left: Int) -> [FileSize] {
  decreases max(at, 0)

  if chosen_step(cheap, dear, at, left) is some(step) and step.previous < at {
    steps_to(cheap, dear, step.previous, left - 1) + [step.size]
  } else {
    []
  }
}

proof fn steps_rise(cheap: Search, dear: Search, at: Int, left: Int) {
  spec steps = steps_to(cheap, dear, at, left)

  require can_be_joined(cheap, dear), can_reach(cheap, dear, at, left)
  decreases at

  claim every i in 1..steps.size { steps[i - 1] < steps[i] }
  claim steps.size == left and (left == 0) == (dear.prefixes[at].end == 0)
  claim if left > 0 {
    steps[left - 1] == dear.tally.entries[dear.prefixes[at].end - 1].size
  }

  the_chosen_step_is_cheapest(cheap, dear, at, left)
  if chosen_step(cheap, dear, at, left) is some(step) {
    steps_rise(cheap, dear, step.previous, left - 1)
  }
}

spec fn is_run(tally: Tally, rounding: Rounding, start: Int, end: Int, size: Int) -> Bool {
  0 <= start <= end <= tally.entries.size
    and every i in start..end { rounding.pad(tally.entries[i].size) == size }
}

// A prefix's last step takes the entries that the prefix before it left.
proof fn last_step_is_a_run(
  cheap: Search,
  dear: Search,
  at: Int,
  left: Int,
  boundaries: Boundaries,
) {
  spec tally = dear.tally
  spec prefixes = dear.prefixes

  require can_be_joined(cheap, dear), can_reach(cheap, dear, at, left)
  require steps_to(cheap, dear, at, left).is_prefix_of(boundaries)

  claim if chosen_step(cheap, dear, at, left) is some(step) {
    step.previous < at
      and is_run(
        tally,
        rounding_to(boundaries),
        prefixes[step.previous].end,
        prefixes[at].end,
        step.size,
      )
  }

  the_chosen_step_is_cheapest(cheap, dear, at, left)
  if chosen_step(cheap, dear, at, left) is some(step) {
    start = prefixes[step.previous].end
    end = prefixes[at].end
    steps_rise(cheap, dear, step.previous, left - 1)

    prove every i in start..end {
      rounding_to(boundaries).pad(tally.entries[i].size) == step.size
    } by {
      pads_to_next_boundary(boundaries, left - 1, tally.entries[i].size)
    }
  }
}

proof fn pads_to_next_boundary(boundaries: Boundaries, at: Int, size: FileSize) {
  require 0 <= at < boundaries.size, size <= boundaries[at], at == 0 or boundaries[at - 1] < size
  claim rounding_to(boundaries).pad(size) == boundaries[at]
}

proof fn a_run_shares_a_group(tally: Tally, rounding: Rounding, start: Int, end: Int, size: Int) {
  require is_run(tally, rounding, start, end, size)
  claim files_padded_to(tally.entries, rounding, size)
    == files_padded_to(tally.entries[..start], rounding, size)
      + (files_before(tally, end) - files_before(tally, start))
      + files_padded_to(tally.entries[end..], rounding, size)
}

proof fn cost_of_a_run(tally: Tally, rounding: Rounding, start: Int, end: Int, size: Int) {
  require is_run(tally, rounding, start, end, size)
  decreases end - start
  claim sent_before(tally, rounding, end)
    == sent_before(tally, rounding, start)
      + (files_before(tally, end) - files_before(tally, start)) * size

  if start < end { cost_of_a_run(tally, rounding, start, end - 1, size) }
}

// A run adds one step, unless an earlier entry is padded to the same size.
proof fn steps_of_a_run(tally: Tally, rounding: Rounding, start: Int, end: Int, size: Int) {
  spec earlier = steps_used(tally.entries[..start], rounding)

  require start < end, is_run(tally, rounding, start, end, size)
  decreases end - start

  claim steps_used(tally.entries[..end], rounding) <= earlier + 1
  claim if (every i in 0..start { rounding.pad(tally.entries[i].size) != size }) {
    steps_used(tally.entries[..end], rounding) == earlier + 1
  }

  if start + 1 < end { steps_of_a_run(tally, rounding, start, end - 1, size) }
}

// Padding a prefix's files to its steps gives them cover, at the cost that was recorded for it.
proof fn steps_give_cover(cheap: Search, dear: Search, at: Int, left: Int, boundaries: Boundaries) {
  spec tally = dear.tally

  require can_be_joined(cheap, dear), can_reach(cheap, dear, at, left)
  require steps_to(cheap, dear, at, left).is_prefix_of(boundaries)

  spec end = dear.prefixes[at].end

  decreases at

  claim end <= tally.entries.size
  claim every i in 0..end {
    group_of(tally.entries, rounding_to(boundaries), tally.entries[i]) >= dear.min_group
  }

  claim steps_used(tally.entries[..end], rounding_to(boundaries)) <= left
  claim dear.prefixes[at].cost
    == sent_before(tally, rounding_to(boundaries), end) + dear.price * left

  the_chosen_step_is_cheapest(cheap, dear, at, left)
  prove is_linked(tally, dear.min_group, dear.price, dear.prefixes, at)
  if chosen_step(cheap, dear, at, left) is some(step) {
    prove is_linked(tally, dear.min_group, dear.price, dear.prefixes, step.previous)
    steps_give_cover(cheap, dear, step.previous, left - 1, boundaries)
    last_step_is_a_run(cheap, dear, at, left, boundaries)
    start = dear.prefixes[step.previous].end
    a_run_shares_a_group(tally, rounding_to(boundaries), start, end, step.size)
    cost_of_a_run(tally, rounding_to(boundaries), start, end, step.size)

    // The last run adds at most one step.
    steps_of_a_run(tally, rounding_to(boundaries), start, end, step.size)
  }
}

// No step has files on both sides of this position.
spec fn is_between_steps(tally: Tally, rounding: Rounding, at: Int) -> Bool {
  at == 0
    or at == tally.entries.size
    or (0 < at < tally.entries.size
      and rounding.pad(tally.entries[at - 1].size) != rounding.pad(tally.entries[at].size))
}

// Goes back from `end` over the entries that are padded to this size.
spec fn run_start(tally: Tally, rounding: Rounding, end: Int, size: Int) -> Int {
  require 0 <= end <= tally.entries.size
  claim is_run(tally, rounding, result, end, size)
  claim result == 0 or rounding.pad(tally.entries[result - 1].size) != size

  if end == 0 or rounding.pad(tally.entries[end - 1].size) != size { return end }
  run_start(tally, rounding, end - 1, size)
}

proof fn padded_sizes_rise(tally: Tally, rounding: Rounding, low: Int, high: Int) {
  require 0 <= low <= high < tally.entries.size
  claim rounding.pad(tally.entries[low].size) <= rounding.pad(tally.entries[high].size)
}

proof fn a_whole_run_is_a_group(tally: Tally, rounding: Rounding, start: Int, end: Int, size: Int) {
  require start < end, is_run(tally, rounding, start, end, size)
  require is_between_steps(tally, rounding, start), is_between_steps(tally, rounding, end)
  claim files_padded_to(tally.entries, rounding, size)
    == files_before(tally, end) - files_before(tally, start)
  claim steps_used(tally.entries[..end], rounding)
    == steps_used(tally.entries[..start], rounding) + 1

  prove every i in 0..start { rounding.pad(tally.entries[i].size) < size }

  prove every i in end..tally.entries.size { rounding.pad(tally.entries[i].size) > size } by {
    padded_sizes_rise(tally, rounding, end, i)
  }

  a_run_shares_a_group(tally, rounding, start, end, size)
  steps_of_a_run(tally, rounding, start, end, size)
}

proof fn a_larger_step_is_no_cheaper(search: Search, at: Int, start: Int, size: Int) {
  spec prefixes = search.prefixes

  require 0 <= at < prefixes.size, 0 <= start < prefixes.size
  require prefixes[at].files - prefixes[start].files >= search.min_group
  require prefixes[at].last_step is some(step) and step.size <= size

  claim prefixes[at].cost <= cost_from(prefixes[start], prefixes[at].files, size, search.price)
}

// Any rounding that gives cover divides the entries into runs that the search has considered.
proof fn no_rounding_beats_the_prefixes(search: Search, other: Rounding, end: Int) {
  spec tally = search.tally
  spec prefixes = search.prefixes

  require gives_cover(tally.entries, other, search.min_group), is_between_steps(tally, other, end)
  decreases end

  claim any prefix in prefixes {
    prefix.end == end and prefix.cost <= cost_before(tally, other, search.price, end)
  }

  prove is_linked(tally, search.min_group, search.price, prefixes, 0)
  if end > 0 {
    size = other.pad(tally.entries[end - 1].size)
    start = run_start(tally, other, end, size)
    a_whole_run_is_a_group(tally, other, start, end, size)
    cost_of_a_run(tally, other, start, end, size)
    no_rounding_beats_the_prefixes(search, other, start)
    prove group_of(tally.entries, other, tally.entries[end - 1]) >= search.min_group
    if prefixes.find_where(prefix => prefix.end == end) is some(at)
        and prefixes.find_where(
          prefix => prefix.end == start
            and prefix.cost <= cost_before(tally, other, search.price, start)
        ) is some(previous) {
      prove is_linked(tally, search.min_group, search.price, prefixes, at)
      prove is_linked(tally, search.min_group, search.price, prefixes, previous)
      a_larger_step_is_no_cheaper(search, at, previous, size)
    }
  }
}

// The steps give cover, and no rounding does for less if it has no more steps, or if steps are
// free.
spec fn is_cheapest_at_price(
  tally: Tally,
  min_group: Int,
  price: Price,
  boundaries: Boundaries,
  count: Int,
) -> Bool {
  rounding = rounding_to(boundaries)
  gives_cover(tally.entries, rounding, min_group)
    and steps_used(tally.entries, rounding) <= count
    and every other: Rounding {
      if gives_cover(tally.entries, other, min_group)
          and (price == 0 or steps_used(tally.entries, other) <= count) {
        padding_on(tally.entries, rounding) <= padding_on(tally.entries, other)
      }
    }
}

proof fn steps_are_cheapest(cheap: Search, dear: Search, count: Int, boundaries: Boundaries) {
  spec tally = dear.tally
  spec last = dear.prefixes.size - 1

  require can_be_joined(cheap, dear), can_reach(cheap, dear, last, count)
  require boundaries == steps_to(cheap, dear, last, count)

  claim is_cheapest_at_price(tally, dear.min_group, dear.price, boundaries, count)

  steps_give_cover(cheap, dear, last, count, boundaries)
  prove every other: Rounding {
    if gives_cover(tally.entries, other, dear.min_group)
        and (dear.price == 0 or steps_used(tally.entries, other) <= count) {
      padding_on(tally.entries, rounding_to(boundaries)) <= padding_on(tally.entries, other)
    }
  } by {
    no_rounding_beats_the_prefixes(dear, other, tally.entries.size)
    prove dear.prefixes[last].cost <= cost_before(tally, other, dear.price, tally.entries.size)
    prove dear.price * steps_used(tally.entries, other) <= dear.price * count
  }
}
