// Puts a comparison into words and tables.
import unicode
import ./comparison { Candidate, Comparison }
import ./limits { Ceiling, GroupSize, Limits, StepCap, percent_text }
import ./plan { fill_steps, header_bytes }
import ./rounding { Rounding }
import ./tally { FileSize, Tally }

fn number(n: i128) -> Text { n.text().with_commas() }

fn counted(digits: Str, noun: Str) -> Text {
  if digits == "1" { "1 {noun}" } else { "{digits.with_commas()} {noun}s" }
}

fn byte_count(n: i128) -> Text { counted(n.text(), "byte") }

fn file_count(n: Int) -> Text { counted("{n}", "file") }

fn step_count(n: Int) -> Text { counted("{n}", "step") }

fn inputs(tally: Tally, limits: Limits) -> Text {
  all_headers = header_bytes(tally, limits.header)
  ceiling = match limits.ceiling {
    :bytes(bytes) => byte_count(bytes)
    :percent(_) => {
      allowance = limits.ceiling.allowance(tally.bytes())
      "{counted(allowance.decimal(), "byte")} ({limits.ceiling})"
    }
  }

  cap_line = if limits.max_steps is some(cap) { "Most steps:     {number(cap)}\n" } else { "" }
  upload_line = limits.upload_limit.map(bytes => "Upload limit:   {byte_count(bytes)}\n") else ""
  """
    Tally:          {file_count(tally.files)}, {byte_count(tally.bytes())}
    Headers:        {byte_count(limits.header)} each, {number(all_headers)} in all
    Ceiling:        {ceiling} of padding and headers
    Minimum group:  {file_count(limits.min_group)}
    {cap_line}{upload_line}
    """
}

fn comparison_table(tally: Tally, candidates: [Candidate]) -> Text {
  original = tally.bytes()
  var rows: List<List<Text>> = [
    ["Plan", "Steps", "Smallest", "Thin", "Overhead", "Share", "Verdict"],
  ]
  for candidate in candidates {
    plan = candidate.plan
    rows.push([
      candidate.design.text(),
      number(plan.used_steps),
      number(plan.smallest_group),
      number(plan.thin_steps),
      number(plan.overhead),
      percent_text(plan.overhead, original) else "-",
      plan.verdict.label(),
    ])
  }

  unicode.format_table(rows, [:left, :right, :right, :right, :right, :right])
}

// These spell the advised options, without commas, so that they can be copied into a command.
fn ceiling_option(ceiling: Ceiling) -> Text {
  claim if ceiling is :bytes(bytes) { result == "--ceiling {bytes}B" }

  "--ceiling {ceiling}"
}

fn group_option(files: GroupSize) -> Text { "--min-group {files}" }

fn cap_option(cap: StepCap) -> Text { "--max-steps {cap}" }

fn ceiling_advice(comparison: Comparison) -> Text {
  if comparison.lowest_ceiling() is some(bytes) {
    group = file_count(comparison.limits.min_group)
    option = "({ceiling_option(:bytes(bytes))})"
    prove option == "(--ceiling {bytes}B)"  // The first claim of obstacles needs this.
    "Groups of {group} need a ceiling of {byte_count(bytes)} {option}.\n"
  } else {
    all_files = file_count(comparison.tally.files)
    "The tally has only {all_files}, which is less than the minimum group.\n"
  }
}

fn group_advice(comparison: Comparison) -> Text {
  if comparison.largest_min_group() is some(files) {
    "This ceiling allows a minimum group of {file_count(files)} ({group_option(files)}).\n"
  } else if comparison.limits.max_steps is some(cap) and comparison.are_headers_affordable() {
    "No plan of at most {step_count(cap)} is within this ceiling.\n"
  } else {
    "The headers alone are over this ceiling.\n"
  }
}

// This is empty unless raising the cap alone would get a plan accepted.
fn cap_advice(comparison: Comparison) -> Text {
  // With no cap there's none to raise, and lowest_cap would repeat a whole search to find that out.
  if comparison.limits.max_steps is none { return "" }

  cap = comparison.lowest_cap() else return ""
  "These limits need {step_count(cap)} ({cap_option(cap)}).\n"
}

// Says why no plan is accepted, and what would have to change.
fn obstacles(comparison: Comparison) -> Text {
  claim if comparison.lowest_ceiling() is some(bytes) { result.contains("(--ceiling {bytes}B)") }
  claim if comparison.largest_min_group() is some(files) {
    result.contains("(--min-group {files})")
  }

  claim if comparison.limits.max_steps is not none and comparison.lowest_cap() is some(cap) {
    result.contains("(--max-steps {cap})")
  }

  ceiling_advice(comparison) + group_advice(comparison) + cap_advice(comparison)
}

fn conclusion(comparison: Comparison) -> Text {
  claim if comparison.can_meet_limits() {
    result
      == "Accepted: {comparison.accepted().map(candidate => candidate.design.text()).join(", ")}\n"
  } else {
    result == "No plan is accepted.\n{obstacles(comparison)}"
  }

  names = comparison.accepted().map(candidate => candidate.design.text())
  if names.is_empty() { return "No plan is accepted.\n{obstacles(comparison)}" }

  "Accepted: {names.join(", ")}\n"
}

fn changed_options(limits: Limits, needed: Limits) -> List<Text> {
  var options = List<Text>()
  if needed.ceiling != limits.ceiling { options.push(ceiling_option(needed.ceiling)) }
  if needed.min_group != limits.min_group { options.push(group_option(needed.min_group)) }
  if needed.max_steps != limits.max_steps and needed.max_steps is some(cap) {
    options.push(cap_option(cap))
  }

  options
}

// The other advice gets some plan accepted, but the exit code goes by the given steps alone.
fn advice_for_given(comparison: Comparison) -> Text {
  claim result.is_empty() == (comparison.limits_for_given() is none)

  needed = comparison.limits_for_given() else return ""
  "The given steps need other limits ({changed_options(comparison.limits, needed).join(" ")}).\n"
}

// Says how to pad the sizes that a boundary table leaves out.
fn rule_for_other_sizes(rounding: Rounding, last_row: FileSize) -> Text {
  ending = rounding.highest_step.map(step => ", but not past {number(step)}.") else "."
  match rounding.scale {
    :leading_digits(digits) =>
      "Other sizes also round up to {digits.with_noun("leading binary digit")}{ending}"
    :listed(_) if rounding.largest_step_above(last_row) is some(largest) => {
      beyond = "above {number(largest)} to a power of two"
      "Larger sizes round up to the next given step, or {beyond}{ending}"
    }
    :listed(_) => "Larger sizes round up to a power of two{ending}"
  }
}

fn boundary_table(tally: Tally, limits: Limits, candidate: Candidate) -> Text {
  plan = candidate.plan
  var rows: List<List<Text>> = [["From", "Pad to", "Files", "Padding"]]
  for step in fill_steps(tally, plan.rounding) {
    start = plan.rounding.start_of(step.size)
    var row: List<Text> = [
      number(start),
      number(step.size),
      number(step.files),
      number(step.padding),
    ]
    if step.is_thin(limits) { row.push("thin") }
    rows.push(row)
  }

  var text = "{candidate.design} ({plan.verdict.label()}): {byte_count(plan.padding)} of padding"
  if plan.thin_steps > 0 { text += ", {file_count(plan.exposed_files)} without cover" }
  text += "\n{unicode.format_table(rows, [:right, :right, :right, :right])}"
  last_row = plan.rounding.pad(tally.largest_size())
  text + "{rule_for_other_sizes(plan.rounding, last_row)}\n"
}

// The summary comes last, where long tables can't scroll it off the screen.
pub fn render(comparison: Comparison, shown: [Candidate]) -> Text {
  proved require every candidate in shown {
    candidate.is_right_for(comparison.tally, comparison.limits)
  }

  proved require every candidate in shown {
    if candidate.design is :given { comparison.given?.plan.rounding == candidate.plan.rounding }
  }

  claim result.ends_with(conclusion(comparison) + advice_for_given(comparison))

  tally = comparison.tally
  limits = comparison.limits
  var sections = shown.map(candidate => boundary_table(tally, limits, candidate))
  sections.push(inputs(tally, limits))
  sections.push(comparison_table(tally, comparison.all()))
  sections.push(conclusion(comparison) + advice_for_given(comparison))
  sections.join("\n")
}
