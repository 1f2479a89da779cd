import random
import ./exhaustive { Rows, all_outcomes }
import ./limits { Percent }
import ./samples {
  SmallCap, SmallCount, SmallRows, SmallSize, limit_above, plain_rows, small_tally, tally_of,
}
import ./tally { max_size }

fn verdicts(ceiling: Int, min_group: GroupSize) -> List<Text> {
  comparison = Comparison(small_tally(), Limits { header: 4, ceiling: :bytes(ceiling), min_group })
  comparison.all().map(candidate => "{candidate.design}: {candidate.plan.verdict.label()}")
}

test "digits are added until a plan is cheap enough but thin" {
  expect verdicts(1000, 5)
    == ["digits-1: accepted", "digits-2: thin", "least-waste: accepted", "most-cover: accepted"]
}

test "digits are added until a plan is cheap enough but has too many steps" {
  limits = Limits { header: 0, ceiling: :bytes(300), min_group: 1, max_steps: 1 }
  expect digit_candidates(small_tally(), limits).map(found => found.plan.verdict.label())
    == ["over ceiling, too many steps", "too many steps"]
}

test "limits that can't both be met give a near miss on each side" {
  expect verdicts(229, 5).last_items(2) == ["least-waste: over ceiling", "most-cover: thin"]
}

test "too few files, or headers that pass the ceiling by themselves" {
  expect verdicts(9999, 16) == ["digits-1: thin", "least-waste: thin", "most-cover: thin"]
  expect verdicts(59, 1).all(line => line.ends_with("over ceiling"))
}

test "the digits don't run out on the longest size" {
  limits = Limits { header: 0, ceiling: :bytes(0), min_group: 1 }
  comparison = Comparison(tally_of([(max_size - 1, Int.max_value())]), limits)
  expect comparison.accepted().map(found => found.design)
    == [:digits(62), :least_waste, :most_cover]
}

fn expect_best_plans(rows: Rows, limits: Limits) {
  tally = tally_of(rows)
  comparison = Comparison(tally, limits)
  allowance = match limits.ceiling {
    :bytes(bytes) => bytes
    :percent(percent) => rows
        .sum(row => i128(row.0) * row.1)
        .mul_div(percent.units, 1_000_000, :floor)
      else panic("a drawn ceiling is near some plan's overhead")
  }

  headers = rows.sum(row => i128(limits.header) * row.1)
  within_cap = all_outcomes(rows).filter(way => way.steps.size <= (limits.max_steps else rows.size))
  affordable = within_cap.filter(way => way.padding + headers <= allowance)

  is_possible = affordable.any(way => way.smallest_group >= limits.min_group)
  expect comparison.least_waste.plan.verdict.is_accepted() == is_possible
  expect comparison.most_cover.plan.verdict.is_accepted() == is_possible
  expect comparison.accepted().is_empty() != is_possible

  if affordable.max_by(way => (way.smallest_group, -way.padding)) is some(best) {
    expect comparison.most_cover.plan.smallest_group == best.smallest_group
    expect comparison.most_cover.plan.padding == best.padding
  } else {
    expect comparison.most_cover.plan.padding == within_cap.map(way => way.padding).min()
  }

  covering = within_cap.filter(way => way.smallest_group >= limits.min_group)
  if covering.min_by(way => way.padding) is some(best) {
    expect comparison.least_waste.plan.padding == best.padding
  }
}

test "the custom plans are the best that there are" (
  rows: SmallRows,
  header: Bool,
  ceiling: u8,
  min_group: SmallCount,
  cap: SmallCap,
) {
  limits = Limits { header: Int(header), ceiling: :bytes(ceiling), min_group }
  expect_best_plans(plain_rows(rows), limits)
  expect_best_plans(plain_rows(rows), Limits { ..limits, max_steps: cap })
}

test "an upload limit leaves the custom plans their steps, and no others do better" (
  rows: SmallRows,
  header: SmallSize,
  ceiling: u16,
  min_group: SmallCount,
  max_steps: SmallCap?,
  room: SmallSize,
) {
  unlimited = Limits { header, ceiling: :bytes(ceiling), min_group, max_steps }
  limits = Limits { ..unlimited, upload_limit: limit_above(rows, header, each(0, room)) }
  expect_best_plans(plain_rows(rows), limits)

  tally = tally_of(rows)
  for design in [Design.least_waste, :most_cover] {
    expect Candidate(design, tally, limits).plan.rounding == Rounding {
      scale: Candidate(design, tally, unlimited).plan.rounding.scale,
      highest_step: limits.highest_step(),
    }
  }
}

// Numbers of every length up to `bits` are equally likely, and so is every distance from the top.
fn wide_number(edit rng: random.Rng, bits: Int) -> Int {
  distance = rng.below(1 << rng.below(bits + 1))
  if rng.below(2) == 0 { distance } else { (1 << bits) - distance }
}

// The limits are drawn at or just beside what some steps achieve, where a byte or a file decides.
test "the custom plans are the best at any size and count, with either kind of ceiling" (
  seed: u32,
) {
  var rng = random.new(seed)
  rows = List.filled_by(
    1 + rng.below(7),
    _ => (wide_number(edit rng, 62), 1 + wide_number(edit rng, 60)),
  )
  header = wide_number(edit rng, 62) >> rng.below(64)
  outcomes = all_outcomes(rows)
  target = outcomes[rng.below(outcomes.size)]
  min_group = target.smallest_group + rng.below(2)
  overhead = target.padding + rows.sum(row => i128(header) * row.1)
  bytes = max(overhead - rng.below(2), 0)
  max_steps: StepCap? = each(none, max(target.steps.size - rng.below(2), 1))
  expect_best_plans(rows, Limits { header, ceiling: :bytes(bytes), min_group, max_steps })

  original = rows.sum(row => i128(row.0) * row.1)
  if overhead.mul_div(1_000_000, original, :floor) is some(share) and share < Int.max_value() {
    percent = Percent.units(Int(share) + rng.below(2))
    expect_best_plans(rows, Limits { header, ceiling: :percent(percent), min_group, max_steps })
  }
}

test "no number of digits that's left out would be accepted and save a byte" (
  rows: SmallRows,
  ceiling: u8,
  min_group: SmallCount,
  max_steps: SmallCap?,
  room: SmallSize?,
) {
  tally = tally_of(rows)
  upload_limit = limit_above(rows, 0, room)
  limits = Limits { header: 0, ceiling: :bytes(ceiling), min_group, max_steps, upload_limit }
  listed = digit_candidates(tally, limits)
  for digits in listed.size + 1..=8 {
    plan = Plan(tally, :leading_digits(digits), limits)
    expect not plan.verdict.is_accepted() or plan.padding == listed.last()?.plan.padding
  }
}

test "designs are read by the names that are printed" (design: Design) {
  expect Design.read(design.text()) == design
  expect Design.read(each("", "3", "digits-", "digits-0", "digits-64", "custom")) is none
}
