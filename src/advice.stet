// Works out how the limits would have to change for a plan to be accepted.
part of comparison

// The fewest bytes of overhead that give the minimum group. It's none if there are too few files.
pub fn Comparison.lowest_ceiling(self) -> i128? {
  claim (result is none) == (@tally.files < @limits.min_group)
  claim every bytes: i128 {
    can_be_met(@tally.entries, Limits { ..@limits, ceiling: :bytes(bytes) })
      == (result is some(lowest) and bytes >= lowest)
  }

  proof no_group_exceeds_the_tally(@tally)
  if @tally.files < @limits.min_group { none } else { @least_waste.plan.overhead }
}

pub fn Comparison.are_headers_affordable(self) -> Bool {
  spec original = @tally.entries.sum(entry => entry.size * entry.count)
  claim result == @limits.ceiling.is_met(@limits.header * @tally.files, original)

  @limits.ceiling.allows(header_bytes(@tally, @limits.header), @tally.bytes())
}

// The largest minimum group that the ceiling allows. It's none if the headers alone are over it, or
// if the cap leaves too much padding.
pub fn Comparison.largest_min_group(self) -> GroupSize? {
  claim if result is not none { @are_headers_affordable() }
  claim if result is none and @limits.max_steps is none { not @are_headers_affordable() }
  claim every min_group: GroupSize {
    can_be_met(@tally.entries, Limits { ..@limits, min_group })
      == (result is some(largest) and min_group <= largest)
  }

  proof groups_of_one_are_free(@tally)
  widest = @most_cover.plan
  if widest.verdict.is_within_ceiling { widest.smallest_group } else { none }
}

// More steps never cost more, so this can bisect.
fn fewest_affordable_steps(tally: Tally, limits: Limits, enough: StepCap) -> StepCap {
  require limits.min_group <= tally.files
  proved require limits.can_send(tally.entries)
  proved require can_be_met_with(tally, limits, enough)
  claim can_be_met_with(tally, limits, result)
  claim result == 1 or not can_be_met_with(tally, limits, result - 1)

  1 + (enough - 1).partition_point(fewer => {
    capped = Limits { ..limits, max_steps: fewer + 1 }
    not cheapest_plan(tally, capped, limits.min_group).verdict.is_within_ceiling
  })
}

spec fn can_be_met_with(tally: Tally, limits: Limits, cap: StepCap) -> Bool {
  can_be_met(tally.entries, Limits { ..limits, max_steps: cap })
}

// The lowest cap that gives an accepted plan. It's none if the other limits can't be met with any.
pub fn Comparison.lowest_cap(self) -> StepCap? {
  claim every cap: StepCap {
    can_be_met_with(@tally, @limits, cap) == (result is some(lowest) and cap >= lowest)
  }

  proof no_group_exceeds_the_tally(@tally)
  uncapped = Candidate(:least_waste, @tally, Limits { ..@limits, max_steps: none }).plan
  if not uncapped.verdict.is_accepted() { return none }

  fewest_affordable_steps(@tally, @limits, uncapped.used_steps)
}

// The rounding meets `needed`, which only loosens the limits that it fails, and those no further
// than it has to.
spec fn are_needed(needed: Limits, limits: Limits, entries: [Entry], rounding: Rounding) -> Bool {
  meets_limits(entries, rounding, needed)
    and needed.header == limits.header
    and needed.upload_limit == limits.upload_limit
    and (needed.ceiling == limits.ceiling) == is_affordable(entries, rounding, limits)
    and (needed.min_group == limits.min_group) == gives_cover(entries, rounding, limits.min_group)
    and (needed.max_steps == limits.max_steps) == fits_cap(entries, rounding, limits.max_steps)
    and (needed.ceiling == limits.ceiling
      or (needed.ceiling is :bytes(bytes)
        and bytes == overhead_on(entries, rounding, limits.header)))
    and (needed.min_group == limits.min_group
      or not gives_cover(entries, rounding, needed.min_group + 1))
    and (needed.max_steps == limits.max_steps
      or (needed.max_steps is some(cap) and cap == steps_used(entries, rounding)))
}

// The limits that would get the given steps accepted. It's none unless they're given and fail.
pub fn Comparison.limits_for_given(self) -> Limits? {
  claim (result is none) == (@given is none or @should_pass())
  claim if result is some(needed) and @given is some(given) {
    are_needed(needed, @limits, @tally.entries, given.plan.rounding)
  }

  plan = (try @given).plan
  verdict = plan.verdict
  if verdict.is_accepted() { return none }

  Limits {
    ..@limits,
    ceiling: if verdict.is_within_ceiling { @limits.ceiling } else { :bytes(plan.overhead) },
    min_group: if verdict.has_cover { @limits.min_group } else { plan.smallest_group },
    max_steps: if verdict.is_within_cap { @limits.max_steps } else { plan.used_steps },
  }
}
