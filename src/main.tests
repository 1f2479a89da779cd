// These tests run the real main on a simulated machine. They cover the usual report and the help,
// and command/ has a file for each other subject.
import server/scenarios { CommandResult, run_command, write_file }

pub const sizes = "size,count\n90,3\n100,2\n120,4\n130,1\n200,2\n250,3\n"

pub fn with_tool(scene: fn()) {
  scenarios.run(main, autostart: false, files: [("sizes.csv", sizes)], scene)
}

pub const options = "--ceiling 20% --min-group 3 --header 4"

const tables = """
  digits-2 (thin): 298 bytes of padding, 1 file without cover
  From  Pad to  Files  Padding
    65      96      3       18
    97     128      6       88
   129     192      1       62  thin
   193     256      5      130
  Other sizes also round up to 2 leading binary digits.

  least-waste (accepted): 100 bytes of padding
  From  Pad to  Files  Padding
     0     100      5       30
   101     120      4        0
   121     200      3       70
   201     250      3        0
  Larger sizes round up to a power of two.

  most-cover (accepted): 350 bytes of padding
  From  Pad to  Files  Padding
     0     120      9      130
   121     250      6      220
  Larger sizes round up to a power of two.

  """

const summary = """
  Tally:          15 files, 2,230 bytes
  Headers:        4 bytes each, 60 in all
  Ceiling:        446 bytes (20%) of padding and headers
  Minimum group:  3 files

  Plan         Steps  Smallest  Thin  Overhead     Share  Verdict
  digits-1         2         6     0       518  23.2287%  over ceiling
  digits-2         4         1     1       358  16.0539%  thin
  least-waste      4         3     0       160   7.1749%  accepted
  most-cover       2         6     0       410  18.3857%  accepted

  Accepted: least-waste, most-cover

  """

test "reports on a file or standard input" with scenarios {
  with_tool(() => {
    expect run_command("sizes.csv {options}") == CommandResult { stdout: "{tables}\n{summary}" }
    expect run_command("- {options}", input: sizes) == run_command("sizes.csv {options}")
  })
}

test "--show chooses the tables, even of a plan that isn't compared" with scenarios {
  chosen = """
    digits-4 (thin): 74 bytes of padding, 5 files without cover
    From  Pad to  Files  Padding
      89      96      3       18
      97     104      2        8  thin
     113     120      4        0
     129     144      1       14  thin
     193     208      2       16  thin
     241     256      3       18
    Other sizes also round up to 4 leading binary digits.

    digits-1 (over ceiling): 458 bytes of padding
    From  Pad to  Files  Padding
      65     128      9      202
     129     256      6      256
    Other sizes also round up to 1 leading binary digit.
    """

  with_tool(() => {
    expect run_command("sizes.csv {options} --show digits-4 --show digits-1")
      == CommandResult { stdout: "{chosen}\n\n{summary}" }
  })
}

test "--max-steps caps the custom plans, and judges the others" with scenarios {
  capped = """
    digits-2 (thin, too many steps): 298 bytes of padding, 1 file without cover
    From  Pad to  Files  Padding
      65      96      3       18
      97     128      6       88
     129     192      1       62  thin
     193     256      5      130
    Other sizes also round up to 2 leading binary digits.

    least-waste (accepted): 170 bytes of padding
    From  Pad to  Files  Padding
       0     100      5       30
     101     130      5       40
     131     250      5      100
    Larger sizes round up to a power of two.

    most-cover (accepted): 350 bytes of padding
    From  Pad to  Files  Padding
       0     120      9      130
     121     250      6      220
    Larger sizes round up to a power of two.

    Tally:          15 files, 2,230 bytes
    Headers:        4 bytes each, 60 in all
    Ceiling:        446 bytes (20%) of padding and headers
    Minimum group:  3 files
    Most steps:     3

    Plan         Steps  Smallest  Thin  Overhead     Share  Verdict
    digits-1         2         6     0       518  23.2287%  over ceiling
    digits-2         4         1     1       358  16.0539%  thin, too many steps
    least-waste      3         5     0       230  10.3140%  accepted
    most-cover       2         6     0       410  18.3857%  accepted

    Accepted: least-waste, most-cover

    """

  with_tool(() => {
    expect run_command("sizes.csv {options} --max-steps 3") == CommandResult { stdout: capped }
  })
}

test "a cap that isn't reached only adds its line, even at 2^63 - 1" with scenarios {
  lines = summary.replace("3 files\n", "3 files\nMost steps:     9,223,372,036,854,775,807\n")
  with_tool(() => {
    expect run_command("sizes.csv {options} --max-steps 9223372036854775807")
      == CommandResult { stdout: "{tables}\n{lines}" }
  })
}

test "empty files have no percentage" with scenarios {
  with_tool(() => {
    run = run_command("- --ceiling 0% --min-group 1", input: "size,count\n0,1\n")
    expect run.exit_code == 0
    expect run.stdout.contains("\n\nTally:          1 file, 0 bytes\n")
    expect run.stdout.contains("most-cover       1         1     0         0      -  accepted\n")
  })
}

test "the help says that - is standard input, and never output" with scenarios {
  with_tool(() => {
    run = run_command(each("--help", "-h"))
    expect run.exit_code == 0 and run.stderr == ""
    expect run.stdout.starts_with("usage: padplan [options] TALLY\n")
    expect run.stdout.ends_with("\n  -h, --help\n") and not run.stdout.contains("output")
    for name in ["TALLY", "--steps"] {
      line = run.stdout.lines().first_where(line => line.starts_with("  {name} ")) else ""
      expect line.count("- for standard input") == 1
    }
  })
}
