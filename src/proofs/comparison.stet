// Why the custom plans are accepted whenever any steps could be.
part of comparison

proof fn no_group_exceeds_the_tally(tally: Tally) {
  claim every rounding: Rounding { not gives_cover(tally.entries, rounding, tally.files + 1) }
}

// A step for each size pads nothing.
proof fn groups_of_one_are_free(tally: Tally) {
  claim every rounding: Rounding { padding_on(tally.entries, rounding) >= 0 }
  claim any rounding: Rounding {
    gives_cover(tally.entries, rounding, 1) and padding_on(tally.entries, rounding) == 0
  }

  sizes: Boundaries = tally.entries.map(entry => entry.size)
  exact = Rounding { scale: :listed(sizes) }
  prove gives_cover(tally.entries, exact, 1) and padding_on(tally.entries, exact) == 0
}

proof fn all_digits_are_free(tally: Tally, limits: Limits) {
  spec rounding = Rounding { scale: :leading_digits(63), highest_step: limits.highest_step() }
  claim padding_on(tally.entries, rounding) == 0

  prove every entry in tally.entries { rounding.pad(entry.size) == entry.size }
}

// Steps that end at the largest file pad none past it, so the highest step changes nothing.
proof fn the_upload_limit_keeps_steps_cheapest(
  tally: Tally,
  limits: Limits,
  group: Int,
  boundaries: Boundaries,
) {
  spec unlimited = optimizer.rounding_to(boundaries)
  spec limited = Rounding { scale: :listed(boundaries), highest_step: limits.highest_step() }

  require limits.can_send(tally.entries), boundaries.has(tally.largest_size())
  require is_cheapest_cover(tally.entries, unlimited, group, limits.max_steps)

  claim is_cheapest_cover(tally.entries, limited, group, limits.max_steps)

  padding_alike_measures_alike(tally.entries, unlimited, limited)
}

proof fn custom_plans_miss_nothing(comparison: Comparison) {
  claim if comparison.can_meet_limits() { comparison.least_waste.plan.verdict.is_accepted() }
  claim if comparison.can_meet_limits() { comparison.most_cover.plan.verdict.is_accepted() }

  no_group_exceeds_the_tally(comparison.tally)
}
