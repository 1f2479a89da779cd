part of plan

proof fn padding_is_bounded(entries: [Entry], rounding: Rounding) {
  claim padding_on(entries, rounding) <= max_size * entries.sum(entry => entry.count)
}

// Counting the files without cover step by step gives the same as counting them entry by entry.
proof fn thin_steps_hold_the_exposed_files(
  entries: [Entry],
  rounding: Rounding,
  steps: [Step],
  min_group: Int,
) {
  require every i in 1..steps.size { steps[i - 1].size < steps[i].size }
  require every entry in entries {
    any step in steps { step.size == rounding.pad(entry.size) }
  }

  require every step in steps { step.files == files_padded_to(entries, rounding, step.size) }
  claim steps.sum(step => if step.files < min_group { step.files } else { 0 })
    == files_without_cover(entries, rounding, min_group)

  // Each entry is counted in just one step.
  prove every entry in entries {
    steps.sum(step => exposed_in(step, entry, rounding, min_group))
      == if group_of(entries, rounding, entry) < min_group { entry.count } else { 0 }
  } by {
    if steps.find_where(step => step.size == rounding.pad(entry.size)) is some(at) {
      sum_differs_at(steps, at, step => exposed_in(step, entry, rounding, min_group), _ => 0)
    }
  }

  sum_by_rows_or_columns(
    steps,
    entries,
    (step, entry) => exposed_in(step, entry, rounding, min_group),
    step => if step.files < min_group { step.files } else { 0 },
    entry => if group_of(entries, rounding, entry) < min_group { entry.count } else { 0 },
  )
}

spec fn exposed_in(step: Step, entry: Entry, rounding: Rounding, min_group: Int) -> Int {
  if step.files < min_group and rounding.pad(entry.size) == step.size { entry.count } else { 0 }
}

pub proof fn padding_alike_measures_alike(entries: [Entry], one: Rounding, other: Rounding) {
  require every entry in entries { one.pad(entry.size) == other.pad(entry.size) }
  claim padding_on(entries, one) == padding_on(entries, other)
  claim steps_used(entries, one) == steps_used(entries, other)
  claim every size: Int {
    files_padded_to(entries, one, size) == files_padded_to(entries, other, size)
  }

  if entries.size > 0 {
    padding_alike_measures_alike(entries[..entries.size - 1], one, other)
  }
}
