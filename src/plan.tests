import ./limits { GroupSize, Percent }
import ./samples {
  SmallCap, SmallCount, SmallRows, SmallSize, files_in, limit_above, small_tally, tally_of,
}
import ./tally { max_size }

fn three_steps(ceiling: Int, min_group: GroupSize, max_steps: StepCap? = none) -> Plan {
  limits = Limits { header: 4, ceiling: :bytes(ceiling), min_group, max_steps }
  Plan(small_tally(), :listed([50, 100, 130, 250]), limits)
}

test "measures each step, and leaves out an empty one" {
  plan = three_steps(230, 5)
  expect fill_steps(small_tally(), plan.rounding) == [
    Step { size: 100, files: 5, padding: 30 },
    Step { size: 130, files: 5, padding: 40 },
    Step { size: 250, files: 5, padding: 100 },
  ]
  expect plan.padding == 170 and plan.overhead == 230 and plan.smallest_group == 5
}

test "one byte or one file decides the verdict" {
  expect three_steps(230, 5).verdict.label() == "accepted"
  expect three_steps(229, 5).verdict.label() == "over ceiling"
  expect three_steps(230, 6).verdict.label() == "thin"
  expect three_steps(229, 6).verdict.label() == "over ceiling, thin"
}

test "only the steps that have files count against the cap, whose fault comes last" {
  expect three_steps(230, 5, 3).verdict.label() == "accepted"
  expect three_steps(230, 5, 2).verdict.label() == "too many steps"
  expect three_steps(229, 5, 2).verdict.label() == "over ceiling, too many steps"
  expect three_steps(230, 6, 2).verdict.label() == "thin, too many steps"
  expect three_steps(229, 6, 2).verdict.label() == "over ceiling, thin, too many steps"
}

test "the highest step is measured and judged like any other" {
  limits = Limits { header: 4, ceiling: :bytes(482), min_group: 6, max_steps: 2, upload_limit: 254 }
  plan = Plan(small_tally(), :listed([128]), limits)
  expect fill_steps(small_tally(), plan.rounding)
    == [Step { size: 128, files: 9, padding: 202 }, Step { size: 250, files: 6, padding: 220 }]
  expect plan.overhead == 482 and plan.verdict.is_accepted()
}

test "agrees with padding one file at a time" (
  rows: SmallRows,
  header: SmallSize,
  percent: u8,
  min_group: SmallCount,
  max_steps: SmallCap?,
  room: SmallSize?,
) {
  scale = each(Scale.leading_digits(1), :leading_digits(3), :listed([0, 10, 45]))
  limits = Limits {
    header,
    ceiling: :percent(Percent.units(Int(percent) * 10_000)),
    min_group,
    max_steps,
    upload_limit: limit_above(rows, header, room),
  }

  plan = Plan(tally_of(rows), scale, limits)

  files = files_in(rows)
  unlimited = files.map(size => Rounding { scale }.pad(size) + header)
  sent = unlimited.map(length => min(length, limits.upload_limit else length))
  overhead = sent.sum() - files.sum()
  groups = sent.map(length => sent.count(other => other == length))
  expect plan.overhead == overhead
  expect plan.smallest_group == groups.min()
  expect plan.used_steps == Set.of(sent).size
  expect plan.exposed_files == groups.count(group => group < min_group)
  expect plan.verdict.is_accepted()
    == (overhead * 100 <= files.sum() * percent
      and groups.all(group => group >= min_group)
      and Set.of(sent).size <= (max_steps else sent.size))
}

test "the largest overhead is exact" {
  most = Int.max_value()
  limits = Limits { header: max_size, ceiling: :percent(100), min_group: most }
  plan = Plan(tally_of([(0, most)]), :listed([max_size]), limits)
  expect plan.overhead == i128(max_size) * most * 2 and plan.verdict.label() == "over ceiling"
}
