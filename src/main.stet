// The padplan command. This is the only module that reads or prints anything.
import cli
import io
import system
import ./tally { Problem, Tally }

// Plans the steps to which a messenger rounds attachment sizes upward.
data Options {
  tally: cli.FileOrDash,  // CSV with the columns size and count, or - for standard input
}

Options is cli.Cli { tally as "TALLY" }

const bad_input: u8 = 2
const lost_output: u8 = 3

type BadTally { message: Text }

fn read_tally(path: Path?) -> Tally {
  bytes = io.reader_or_stdin(path).read_all() catch e { fail BadTally { message: "{e}" } }
  text = bytes.utf8() else fail BadTally { message: "the tally isn't UTF-8 text" }
  Tally.parse(text) catch e {
    fail BadTally { message: if e is Problem(problem) { problem.message } else { "{e}" } }
  }
}

fn main() -> u8 {
  options = cli.read<Options>("padplan") catch e { return cli.report(e) }
  tally = read_tally(options.tally.path()) catch e {
    return io.report(bad_input, "padplan: {system.unquoted_line(e.message)}")
  }

  io.write_stdout("Tally: {tally.files} files, {tally.bytes()} bytes\n") catch e {
    return io.report(lost_output, "padplan: the report is incomplete: {e}")
  }

  0
}
