// Measures a rounding on a tally, and judges it. Every design is judged by this same code.
part proofs/plan

import ./limits { GroupSize, Limits, StepCap }
import ./rounding { Rounding, Scale, padding_again_changes_nothing, padding_keeps_order }
import ./tally { Entry, FileCount, FileSize, Tally, max_size }

// The files that are padded to one size, and the bytes that are added to them in all.
pub data Step { size: FileSize, files: FileCount, padding: i128 } where padding >= 0

// A plan keeps only the totals of its steps, since a comparison holds dozens of plans at once.
pub type Plan {
  pub readonly rounding: Rounding,
  pub readonly used_steps: Int,
  pub readonly smallest_group: GroupSize,
  pub readonly thin_steps: Int,
  pub readonly exposed_files: Int,  // The files in thin steps.
  pub readonly padding: i128,
  pub readonly overhead: i128,  // The padding and the headers.
  pub readonly verdict: Verdict,
}

pub spec fn files_padded_to(entries: [Entry], rounding: Rounding, size: Int) -> Int {
  entries.sum(entry => if rounding.pad(entry.size) == size { entry.count } else { 0 })
}

spec fn padding_in_step(entries: [Entry], rounding: Rounding, size: Int) -> Int {
  entries.sum(entry => {
    if rounding.pad(entry.size) == size { (size - entry.size) * entry.count } else { 0 }
  })
}

pub spec fn padding_on(entries: [Entry], rounding: Rounding) -> Int {
  entries.sum(entry => (rounding.pad(entry.size) - entry.size) * entry.count)
}

pub spec fn overhead_on(entries: [Entry], rounding: Rounding, header: Int) -> Int {
  padding_on(entries, rounding) + header * entries.sum(entry => entry.count)
}

// The number of files that look like this entry's once they're padded, counting its own.
pub spec fn group_of(entries: [Entry], rounding: Rounding, entry: Entry) -> Int {
  files_padded_to(entries, rounding, rounding.pad(entry.size))
}

pub spec fn gives_cover(entries: [Entry], rounding: Rounding, min_group: Int) -> Bool {
  every entry in entries { group_of(entries, rounding, entry) >= min_group }
}

// The number of different sizes that these files have once they're padded.
pub spec fn steps_used(entries: [Entry], rounding: Rounding) -> Int {
  claim min(entries.size, 1) <= result <= entries.size

  last = entries.last() else return 0
  others = entries[..entries.size - 1]
  is_shared = any other in others { rounding.pad(other.size) == rounding.pad(last.size) }
  steps_used(others, rounding) + if is_shared { 0 } else { 1 }
}

pub spec fn fits_cap(entries: [Entry], rounding: Rounding, max_steps: StepCap?) -> Bool {
  if max_steps is some(cap) { steps_used(entries, rounding) <= cap } else { true }
}

// No rounding of any kind that's within the cap gives groups of this size for less padding.
pub spec fn is_cheapest_cover(
  entries: [Entry],
  rounding: Rounding,
  min_group: Int,
  max_steps: StepCap?,
) -> Bool {
  gives_cover(entries, rounding, min_group)
    and fits_cap(entries, rounding, max_steps)
    and every other: Rounding {
      if gives_cover(entries, other, min_group) and fits_cap(entries, other, max_steps) {
        padding_on(entries, rounding) <= padding_on(entries, other)
      }
    }
}

pub spec fn files_without_cover(entries: [Entry], rounding: Rounding, min_group: Int) -> Int {
  entries.sum(entry => if group_of(entries, rounding, entry) < min_group { entry.count } else { 0 })
}

pub spec fn is_affordable(entries: [Entry], rounding: Rounding, limits: Limits) -> Bool {
  original = entries.sum(entry => entry.size * entry.count)
  limits.ceiling.is_met(overhead_on(entries, rounding, limits.header), original)
}

// What the volunteers ask for, in terms of their own files and not of a plan's steps.
pub spec fn meets_limits(entries: [Entry], rounding: Rounding, limits: Limits) -> Bool {
  is_affordable(entries, rounding, limits)
    and gives_cover(entries, rounding, limits.min_group)
    and fits_cap(entries, rounding, limits.max_steps)
}

// Whether any rounding at all meets the limits, even one that no design would choose.
pub spec fn can_be_met(entries: [Entry], limits: Limits) -> Bool {
  any rounding: Rounding { meets_limits(entries, rounding, limits) }
}

// Whether any rounding at all gives groups of this size within the ceiling and the cap.
pub spec fn is_within_reach(entries: [Entry], limits: Limits, group: Int) -> Bool {
  any rounding: Rounding {
    is_affordable(entries, rounding, limits)
      and gives_cover(entries, rounding, group)
      and fits_cap(entries, rounding, limits.max_steps)
  }
}

// Returns the steps that have files, smallest first.
pub fn fill_steps(tally: Tally, rounding: Rounding) -> List<Step> {
  claim terminates
  claim never panics
  claim every entry in tally.entries {
    any step in result { step.size == rounding.pad(entry.size) }
  }

  claim every step in result {
    any entry in tally.entries { step.size == rounding.pad(entry.size) }
  }

  claim every step in result {
    step.files == files_padded_to(tally.entries, rounding, step.size)
  }

  claim every step in result {
    step.padding == padding_in_step(tally.entries, rounding, step.size)
  }

  claim every i in 1..result.size { result[i - 1].size < result[i].size }
  claim every step in result { rounding.pad(step.size) == step.size }
  claim result.size == steps_used(tally.entries, rounding)
  claim result.sum(step => step.files) == tally.files
  claim result.sum(step => step.padding) == padding_on(tally.entries, rounding)

  var steps = List<Step>()
  for at, entry in tally.entries {
    invariant every done in tally.entries[..at] {
      any step in steps { step.size == rounding.pad(done.size) }
    }

    invariant every step in steps {
      step.files == files_padded_to(tally.entries[..at], rounding, step.size)
        and step.padding == padding_in_step(tally.entries[..at], rounding, step.size)
    }

    invariant steps.sum(step => step.files) == tally.entries[..at].sum(done => done.count)
    invariant steps.sum(step => step.padding) == padding_on(tally.entries[..at], rounding)
    invariant every step in steps {
      0 < step.files <= tally.entries[..at].sum(done => done.count)
        and 0 <= step.padding <= max_size * step.files
    }

    invariant steps.size == steps_used(tally.entries[..at], rounding)
    invariant (at == 0) == (steps.size == 0)
    invariant if at > 0 {
      steps[steps.size - 1].size == rounding.pad(tally.entries[at - 1].size)
    }

    invariant every i in 0..steps.size - 1 { steps[i].size < steps[steps.size - 1].size }
    invariant every above: FileSize {
      if at == 0 or above > steps[steps.size - 1].size {
        files_padded_to(tally.entries[..at], rounding, above) == 0
          and padding_in_step(tally.entries[..at], rounding, above) == 0
      }
    }

    if at > 0 {
      proof padding_keeps_order(rounding, tally.entries[at - 1].size, entry.size)
    }

    proof padding_again_changes_nothing(rounding, entry.size)
    prove tally.entries[..at].sum(done => done.count) + entry.count <= tally.files
    size = rounding.pad(entry.size)
    prove 0 <= (size - entry.size) * entry.count <= max_size * entry.count
    if steps.last()?.size != size { steps.push(Step { size, files: 0, padding: 0 }) }

    edit step = steps[steps.size - 1]
    step.files += entry.count
    step.padding += i128(size - entry.size) * entry.count
  }

  steps
}

fn total_files(steps: [Step]) -> Int {
  proved require steps.sum(step => step.files) <= Int.max_value()

  steps.sum(step => step.files)
}

fn total_padding(steps: [Step]) -> i128 {
  proved require steps.sum(step => step.padding) <= i128.max_value()

  steps.sum(step => step.padding)
}

pub fn header_bytes(tally: Tally, header: FileSize) -> i128 { i128(header) * tally.files }

// The plan's rounding stops at the upload limit, and its verdict and totals are true of that
// rounding, on these files and with these limits.
pub spec fn Plan.is_exact_for(self, entries: [Entry], limits: Limits) -> Bool {
  @rounding.highest_step == limits.highest_step()
    and @verdict.is_accepted() == meets_limits(entries, @rounding, limits)
    and @verdict.is_within_ceiling == is_affordable(entries, @rounding, limits)
    and @verdict.has_cover == gives_cover(entries, @rounding, limits.min_group)
    and @verdict.is_within_cap == fits_cap(entries, @rounding, limits.max_steps)
    and @used_steps == steps_used(entries, @rounding)
    and @overhead == overhead_on(entries, @rounding, limits.header)
    and @padding == padding_on(entries, @rounding)
    and gives_cover(entries, @rounding, @smallest_group)
    and not gives_cover(entries, @rounding, @smallest_group + 1)
    and @exposed_files == files_without_cover(entries, @rounding, limits.min_group)
}

pub proof fn padding_never_passes_the_upload_limit(plan: Plan, tally: Tally, limits: Limits) {
  require plan.is_exact_for(tally.entries, limits)
  claim every size: FileSize {
    if limits.can_upload(size) { limits.can_upload(plan.rounding.pad(size)) }
  }
}

pub fn Plan.new(tally: Tally, take scale: Scale, limits: Limits) -> Plan {
  claim identical(result.rounding.scale, old scale)
  claim result.is_exact_for(tally.entries, limits)
  claim result.used_steps == fill_steps(tally, result.rounding).size
  claim result.thin_steps
    == fill_steps(tally, result.rounding).count(step => step.files < limits.min_group)

  rounding = Rounding { scale, highest_step: limits.highest_step() }
  steps = fill_steps(tally, rounding)
  proof padding_is_bounded(tally.entries, rounding)
  padding = total_padding(steps)
  overhead = padding + header_bytes(tally, limits.header)
  is_within_ceiling = limits.ceiling.allows(overhead, tally.bytes())
  is_within_cap = if limits.max_steps is some(cap) { steps.size <= cap } else { true }
  thin = steps.filter(step => step.is_thin(limits))
  prove thin.sum(step => step.files) <= steps.sum(step => step.files)
  prove thin.is_empty() == gives_cover(tally.entries, rounding, limits.min_group)
  prove thin.sum(step => step.files)
      == files_without_cover(tally.entries, rounding, limits.min_group) by {
    thin_steps_hold_the_exposed_files(tally.entries, rounding, steps, limits.min_group)
  }

  smallest = steps.min_by(step => step.files) else panic("a tally has at least one file")
  Plan {
    rounding,
    used_steps: steps.size,
    smallest_group: smallest.files,
    thin_steps: thin.size,
    exposed_files: total_files(thin),
    padding,
    overhead,
    verdict: Verdict { is_within_ceiling, has_cover: thin.is_empty(), is_within_cap },
  }
}

// A thin step has too few files to give them cover.
pub fn Step.is_thin(self, limits: Limits) -> Bool { @files < limits.min_group }

pub data Verdict { is_within_ceiling: Bool, has_cover: Bool, is_within_cap: Bool }

pub fn Verdict.is_accepted(self) -> Bool { @is_within_ceiling and @has_cover and @is_within_cap }

pub fn Verdict.label(self) -> Text {
  if @is_accepted() { return "accepted" }

  var faults = List<Text>()
  if not @is_within_ceiling { faults.push("over ceiling") }
  if not @has_cover { faults.push("thin") }
  if not @is_within_cap { faults.push("too many steps") }
  faults.join(", ")
}
