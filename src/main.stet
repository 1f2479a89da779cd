// The padplan command. This is the only module that reads or prints anything.
must only panic explicitly

import cli
import io
import system
import ./comparison { Candidate, Comparison, CustomDesign, Design }
import ./limits { Ceiling, GroupSize, Limits, StepCap }
import ./report
import ./rounding { Boundaries }
import ./steps_file
import ./tally { FileSize, Tally }

// Plans the steps to which a messenger rounds attachment sizes upward.
data Options {
  tally: cli.FileOrDash,  // CSV with the columns size and count, or - for standard input
  ceiling: Ceiling,  // the most padding and headers, as in 12.5% or 4096B
  min_group: GroupSize,  // the fewest files that give each other cover
  max_steps: StepCap?,  // the most steps that a plan may have
  header: FileSize = 0,  // the bytes that are sent with each padded file
  upload_limit: FileSize?,  // the most bytes that a padded file and its header may come to
  show: List<Design>,  // whose boundary table to print: digits-N, least-waste, most-cover or given
  export: CustomDesign?,  // whose steps to print in place of the report: least-waste or most-cover
  steps: cli.FileOrDash?,  // CSV with the column pad_to, whose steps are judged as the plan given
}
  where header <= (upload_limit else header), "--upload-limit can't be less than --header",
    export is none or show.is_empty(), "--export can't be used with --show",
    export is none or steps is none, "--export can't be used with --steps",
    steps is not none or not show.has(:given), "--show given needs --steps",
    tally.file() is not none or steps is none or steps?.file() is not none,
    "the tally and --steps can't both be standard input"

Options is cli.Cli {
  tally as "TALLY",
  ceiling as "--ceiling LIMIT",
  min_group as "--min-group FILES",
  max_steps as "--max-steps N",
  header as "--header BYTES",
  upload_limit as "--upload-limit BYTES",
  show as "--show PLAN",
  export as "--export PLAN",
  steps as "--steps FILE"
}

spec fn Options.asks_for(self) -> Limits {
  Limits {
    header: @header,
    ceiling: @ceiling,
    min_group: @min_group,
    max_steps: @max_steps,
    upload_limit: @upload_limit,
  }
}

const not_accepted: u8 = 1
const bad_input: u8 = 2
const lost_output: u8 = 3

// Prints one line on standard error, and returns the exit code.
fn complain(code: u8, message: Str) -> u8 {
  claim result == code

  io.report(code, "padplan: {system.unquoted_line(message)}")
}

// Returns `code` if all of the text was written, and otherwise makes the complaint.
fn write_output(text: Str, code: u8, complaint: Str) -> u8 {
  claim before io.write_stdout(output) { output == text.bytes }
  claim io.write_stdout.calls.size == 1
  claim result == if io.write_stdout returned _ { code } else { 3 }

  io.write_stdout(text) catch e { return complain(lost_output, "{complaint}: {e}") }
  code
}

type BadInput { message: Text }

BadInput is Shown {
  fn text(self) -> Text { @message }
}

// Reads standard input if there's no path. A complaint calls the file `subject`.
fn read_text(path: Path?, subject: Str) -> Text {
  claim before io.reader_or_stdin(path: opened) { opened == path }
  claim if succeeds {
    any io.Reader.read_all(_, _) returned input { result.bytes == input }
  }

  bytes = io.reader_or_stdin(path).read_all()
  bytes.into_text() else fail BadInput { message: "{subject} isn't UTF-8 text" }
}

spec fn was_read_from(file: cli.FileOrDash, text: Str) -> Bool {
  any read_text(path, _) returned whole { path == file.path() and text == whole }
}

// The server refuses such a file under any plan, and the highest step could only shrink it.
fn refuse_oversized_files(tally: Tally, limits: Limits) {
  claim succeeds == limits.can_send(tally.entries)

  highest = limits.highest_step() else return
  largest = tally.largest_size()
  if largest > highest {
    file = "the tally has a file of size {largest.with_commas()}"
    fail BadInput {
      message: "{file}, but --upload-limit only leaves room for {highest.with_commas()}",
    }
  }
}

data Inputs { tally: Tally, given: Boundaries?, limits: Limits }

fn read_inputs(options: Options) -> Inputs {
  // Only the files that the options name are read, and each is parsed whole.
  claim before read_text(path, _) {
    path == options.tally.path() or (options.steps is some(file) and path == file.path())
  }

  claim before Tally.parse(text) { was_read_from(options.tally, text) }
  claim before steps_file.parse(text) { options.steps is some(file) and was_read_from(file, text) }

  // What's parsed isn't changed afterward, and is only refused for an oversized file.
  claim fails
    == (read_text failed _
      or Tally.parse failed _
      or steps_file.parse failed _
      or refuse_oversized_files failed _)
  claim before refuse_oversized_files(tally, limits) {
    limits == options.asks_for() and any Tally.parse(_) returned parsed { tally == parsed }
  }

  claim if succeeds {
    result.limits == options.asks_for()
      and result.limits.can_send(result.tally.entries)
      and (result.given is none) == (options.steps is none)
  }

  claim if succeeds {
    any Tally.parse(_) returned parsed { result.tally == parsed }
  }

  claim if succeeds and result.given is some(steps) {
    any steps_file.parse(_) returned parsed { steps == parsed }
  }

  tally = Tally.parse(read_text(options.tally.path(), "the tally"))
  given = if options.steps is some(file) {
    steps_file.parse(read_text(file.path(), "it")) catch e {
      fail BadInput { message: "the steps file: {e}" }
    }
  } else {
    none
  }

  limits = Limits {
    header: options.header,
    ceiling: options.ceiling,
    min_group: options.min_group,
    max_steps: options.max_steps,
    upload_limit: options.upload_limit,
  }

  refuse_oversized_files(tally, limits)
  Inputs { tally, given, limits }
}

fn export_steps(candidate: Candidate) -> u8 {
  proved require candidate.plan.rounding.scale is :listed(_)

  // Only an accepted plan is printed, and with just its own steps.
  claim before io.write_stdout(output) {
    candidate.plan.verdict.is_accepted() and any steps_file.render(steps) returned text {
      output == text.bytes and candidate.plan.rounding.scale == :listed(steps)
    }
  }

  claim candidate.plan.verdict.is_accepted() == (io.write_stdout called)
  claim result
    == if io.write_stdout returned _ { 0 } else if io.write_stdout failed _ { 3 } else { 1 }

  verdict = candidate.plan.verdict
  if not verdict.is_accepted() {
    return complain(not_accepted, "{candidate.design} isn't accepted: {verdict.label()}")
  }

  :listed(boundaries) = candidate.plan.rounding.scale else panic("only custom plans are exported")
  write_output(steps_file.render(boundaries), 0, "the steps are incomplete")
}

fn print_report(inputs: Inputs, show: [Design]) -> u8 {
  proved require inputs.limits.can_send(inputs.tally.entries)
  proved require inputs.given is not none or not show.has(:given)

  claim io.write_stdout.calls.size == 1
  claim before report.render(compared, _) {
    compared.tally == inputs.tally
      and compared.limits == inputs.limits
      and compared.has_given(inputs.given)
  }

  // The exit code says whether the given steps meet the limits, or else whether any could.
  claim every report.render(compared, _) returned _ {
    result == 3 or result == if compared.should_pass() { 0 } else { 1 }
  }

  Inputs { tally, given, limits } = inputs
  comparison = Comparison(tally, limits, given)
  shown = if show.is_empty() {
    comparison.contenders()
  } else {
    show.map(design => Candidate(design, tally, limits, given))
  }

  code = if comparison.passes() { 0 } else { not_accepted }
  write_output(report.render(comparison, shown), code, "the report is incomplete")
}

fn run(options: Options) -> u8 {
  // Input that isn't refused gets a report or an export, for the files and limits in the options.
  claim read_inputs called
  claim before read_inputs(passed) { identical(passed, options) }
  claim after read_inputs(_) returned _ { print_report called or export_steps called }
  claim before print_report(passed, _) {
    options.export is none and any read_inputs(_) returned inputs { passed == inputs }
  }

  claim before export_steps(candidate) {
    any read_inputs(_) returned inputs {
      options.export?.design == candidate.design
        and candidate.is_right_for(inputs.tally, inputs.limits)
    }
  }

  claim every print_report(_, _) returned code { result == code }
  claim every export_steps(_) returned code { result == code }
  claim if read_inputs failed _ { result == 2 }

  inputs = read_inputs(options) catch e { return complain(bad_input, "{e}") }
  if options.export is some(custom) {
    export_steps(Candidate(custom.design, inputs.tally, inputs.limits))
  } else {
    print_report(inputs, options.show)
  }
}

fn print_help(lines: [LogLine]) -> u8 {
  claim io.write_stdout.calls.size == 1
  claim result == if io.write_stdout returned _ { 0 } else { 3 }

  // The cli library says this of any option that takes a dash, but padplan only reads its files.
  help =
    lines.map(line => "{line}\n").join("").replace("standard input or output", "standard input")
  write_output(help, 0, "the help is incomplete")
}

fn main() -> u8 {
  // Options that parse are run as they are, and that run does the whole job.
  claim cli.read<Options> failed _ or run called
  claim before run(options) {
    any cli.read<Options>(_, _, _, _, _) returned parsed { identical(options, parsed) }
  }

  claim every run(_) returned code { result == code }
  claim never uses read_inputs except [run]
  claim never uses export_steps except [run]
  claim never uses print_report except [run]
  claim never uses report.render except [print_report]

  // The output is a report, an export or the help, and the exit code says whether it was lost.
  claim before io.write_stdout(output) {
    (any report.render(_, _) returned text { output == text.bytes })
      or (any steps_file.render(_) returned text { output == text.bytes })
      or cli.read<Options> failed _  // This is the help.
  }

  claim if io.write_stdout returned _ { result <= 1 }
  claim if io.write_stdout failed _ { result == 3 }

  // Output that's lost any other way would exit with 101, so there's no other way. The cli library
  // could print the help by itself, and the last two claims stop it from doing so.
  claim never uses Console except [io.write_stdout, cli.read, cli.report]
  claim before cli.read<Options>(prints_help: prints) { not prints }
  claim before cli.report(refusal) { refusal.reason is not :help }

  options = cli.read<Options>("padplan", prints_help: false) catch e {
    return if e.reason is :help { print_help(e.help) } else { cli.report(e) }
  }

  run(options)
}
