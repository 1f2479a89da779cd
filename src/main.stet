// The padplan command. This is the only module that reads or prints anything.
must only panic explicitly

import cli
import io
import system
import ./comparison { Candidate, Comparison, CustomDesign, Design }
import ./limits { Ceiling, GroupSize, Limits, StepCap }
import ./report
import ./rounding { Boundaries }
import ./steps_file
import ./tally { FileSize, Problem, Tally }

// Plans the steps to which a messenger rounds attachment sizes upward.
data Options {
  tally: cli.FileOrDash,  // CSV with the columns size and count, or - for standard input
  ceiling: Ceiling,  // the most padding and headers, as in 12.5% or 4096B
  min_group: GroupSize,  // the fewest files that give each other cover
  max_steps: StepCap?,  // the most steps that a plan may have
  header: FileSize = 0,  // the bytes that are sent with each padded file
  show: List<Design>,  // whose boundary table to print: digits-N, least-waste, most-cover or given
  export: CustomDesign?,  // whose steps to print in place of the report: least-waste or most-cover
  // CSV with the column pad_to, to judge as the plan given, or - for standard input
  steps: cli.FileOrDash?,
}
  where export is none or show.is_empty(), "--export can't be used with --show",
    export is none or steps is none, "--export can't be used with --steps",
    steps is not none or not show.has(:given), "--show given needs --steps",
    tally.file() is not none or steps is none or steps?.file() is not none,
    "the tally and --steps can't both be standard input"

Options is cli.Cli {
  tally as "TALLY",
  ceiling as "--ceiling LIMIT",
  min_group as "--min-group FILES",
  max_steps as "--max-steps N",
  header as "--header BYTES",
  show as "--show PLAN",
  export as "--export PLAN",
  steps as "--steps FILE"
}

const not_accepted: u8 = 1
const bad_input: u8 = 2
const lost_output: u8 = 3

type BadInput { message: Text }

fn read_tally(path: Path?) -> Tally {
  // The whole input is parsed, and its tally is neither changed nor refused afterward.
  claim before io.reader_or_stdin(path: opened) { opened == path }
  claim before Tally.parse(source) {
    any io.Reader.read_all(_, _) returned input { source.bytes == input }
  }

  claim succeeds == (Tally.parse returned _)
  claim if succeeds {
    any Tally.parse(_) returned parsed { result == parsed }
  }

  bytes = io.reader_or_stdin(path).read_all() catch e { fail BadInput { message: "{e}" } }
  text = bytes.utf8() else fail BadInput { message: "the tally isn't UTF-8 text" }
  Tally.parse(text) catch e {
    fail BadInput { message: if e is Problem(problem) { problem.message } else { "{e}" } }
  }
}

fn read_steps(path: Path?) -> Boundaries {
  bytes = io.reader_or_stdin(path).read_all() catch e { fail BadInput { message: "{e}" } }
  text = bytes.utf8() else fail BadInput { message: "it isn't UTF-8 text" }
  steps_file.parse(text) catch e { fail BadInput { message: "{e}" } }
}

fn export_steps(candidate: Candidate) -> u8 {
  proved require candidate.plan.rounding is :custom(_)

  verdict = candidate.plan.verdict
  if not verdict.is_accepted() {
    message = "{candidate.design} isn't accepted: {verdict.label()}"
    return io.report(not_accepted, "padplan: {system.unquoted_line(message)}")
  }

  :custom(boundaries) = candidate.plan.rounding else panic("only custom plans are exported")
  io.write_stdout(steps_file.render(boundaries)) catch e {
    return io.report(lost_output, "padplan: the steps are incomplete: {e}")
  }

  0
}

fn main() -> u8 {
  // Input that isn't refused gets a report, on the tally and the limits that were given.
  claim cli.read<Options> failed _ or read_tally called
  claim before read_tally(path) {
    any cli.read<Options>(_, _, _, _, _) returned given { path == given.tally.path() }
  }

  claim after read_tally(_) returned _ { io.write_stdout called }
  claim before io.write_stdout(output) {
    any report.render(_, _) returned text { output == text.bytes }
  }

  claim before report.render(compared, _) {
    (any read_tally(_) returned files { compared.tally == files })
      and any cli.read<Options>(_, _, _, _, _) returned given {
        compared.limits == Limits {
          header: given.header,
          ceiling: given.ceiling,
          min_group: given.min_group,
          max_steps: given.max_steps,
        }
      }
  }

  // The exit code then says whether any steps at all could meet those limits.
  claim every report.render(compared, _) returned _ {
    result == 3 or result == if compared.can_meet_limits() { 0 } else { 1 }
  }

  claim if io.write_stdout returned _ { result <= 1 }
  claim if io.write_stdout failed _ { result == 3 }
  claim if read_tally failed _ { result == 2 }

  options = cli.read<Options>("padplan") catch e { return cli.report(e) }
  tally = read_tally(options.tally.path()) catch e {
    return io.report(bad_input, "padplan: {system.unquoted_line(e.message)}")
  }

  given = (if options.steps is some(file) { read_steps(file.path()) } else { none }) catch e {
    return io.report(bad_input, "padplan: the steps file: {system.unquoted_line(e.message)}")
  }

  limits = Limits {
    header: options.header,
    ceiling: options.ceiling,
    min_group: options.min_group,
    max_steps: options.max_steps,
  }

  if options.export is some(custom) { return export_steps(Candidate(custom.design, tally, limits)) }

  comparison = Comparison(tally, limits, given)
  shown = if options.show.is_empty() {
    comparison.contenders()
  } else {
    options.show.map(design => Candidate(design, tally, limits, given))
  }

  io.write_stdout(report.render(comparison, shown)) catch e {
    return io.report(lost_output, "padplan: the report is incomplete: {e}")
  }

  if comparison.passes() { 0 } else { not_accepted }
}
