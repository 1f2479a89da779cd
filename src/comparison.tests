import ./exhaustive { all_outcomes }
import ./samples { SmallCount, SmallRows, generated_tally, small_tally, tally_of }
import ./tally { max_size }

fn verdicts(ceiling: Int, min_group: GroupSize) -> List<Text> {
  comparison = Comparison(small_tally(), Limits { header: 4, ceiling: :bytes(ceiling), min_group })
  comparison.all().map(candidate => "{candidate.design}: {candidate.plan.verdict.label}")
}

test "digits are added until a plan is cheap enough but thin" {
  expect verdicts(1000, 5)
    == ["digits-1: accepted", "digits-2: thin", "least-waste: accepted", "most-cover: accepted"]
}

test "limits that can't both be met give a near miss on each side" {
  expect verdicts(229, 5).last_items(2) == ["least-waste: over ceiling", "most-cover: thin"]
}

test "too few files, or headers that pass the ceiling by themselves" {
  expect verdicts(9999, 16) == ["digits-1: thin", "least-waste: thin", "most-cover: thin"]
  expect verdicts(59, 1).all(line => line.ends_with("over ceiling"))
}

test "the digits don't run out on the longest size" {
  limits = Limits { header: 0, ceiling: :bytes(0), min_group: 1 }
  comparison = Comparison(tally_of([(max_size - 1, Int.max_value())]), limits)
  expect comparison.accepted().map(found => found.design)
    == [:digits(62), :least_waste, :most_cover]
}

test "the custom plans are the best that there are" (
  rows: SmallRows,
  header: Bool,
  ceiling: u8,
  min_group: SmallCount,
) {
  tally = generated_tally(rows)
  limits = Limits { header: Int(header), ceiling: :bytes(ceiling), min_group }
  comparison = Comparison(tally, limits)
  affordable =
    all_outcomes(rows).filter(way => way.padding + limits.header * tally.files <= ceiling)

  is_possible = affordable.any(way => way.smallest_group >= min_group)
  expect (comparison.least_waste.plan.verdict is :accepted) == is_possible
  expect (comparison.most_cover.plan.verdict is :accepted) == is_possible
  expect comparison.accepted().is_empty() != is_possible

  if affordable.max_by(way => (way.smallest_group, -way.padding)) is some(best) {
    expect comparison.most_cover.plan.smallest_group == best.smallest_group
    expect comparison.most_cover.plan.padding == best.padding
  }
}

test "no number of digits that's left out would be accepted and save a byte" (
  rows: SmallRows,
  ceiling: u8,
  min_group: SmallCount,
) {
  tally = generated_tally(rows)
  limits = Limits { header: 0, ceiling: :bytes(ceiling), min_group }
  listed = digit_candidates(tally, limits)
  for digits in listed.size + 1..=8 {
    plan = Plan(tally, :leading_digits(digits), limits)
    expect plan.verdict is not :accepted or plan.padding == listed.last()?.plan.padding
  }
}

test "designs are read by the names that are printed" (design: Design) {
  expect Design.read(design.text()) == design
  expect Design.read(each("", "3", "digits-", "digits-0", "digits-64", "custom")) is none
}
