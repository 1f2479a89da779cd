// These tests run the real main on a simulated machine. They cover the usual report and the help,
// and command/ has a file for each other subject.
import server/scenarios { CommandResult, run_command }

pub const sizes = "size,count\n90,3\n100,2\n120,4\n130,1\n200,2\n250,3\n"

pub fn with_tool(scene: fn()) {
  scenarios.run(main, autostart: false, files: [("sizes.csv", sizes)], scene)
}

pub const options = "--ceiling 20% --min-group 3 --header 4"

const tables = """
  digits-2 (thin): 298 bytes of padding, 1 file without cover
  From  Pad to  Files  Padding
    65      96      3       18
    97     128      6       88
   129     192      1       62  thin
   193     256      5      130
  Other sizes also round up to 2 leading binary digits.

  least-waste (accepted): 100 bytes of padding
  From  Pad to  Files  Padding
     0     100      5       30
   101     120      4        0
   121     200      3       70
   201     250      3        0
  Larger sizes round up to a power of two.

  most-cover (accepted): 350 bytes of padding
  From  Pad to  Files  Padding
     0     120      9      130
   121     250      6      220
  Larger sizes round up to a power of two.

  """

const summary = """
  Tally:          15 files, 2,230 bytes
  Headers:        4 bytes each, 60 in all
  Ceiling:        446 bytes (20%) of padding and headers
  Minimum group:  3 files

  Plan         Steps  Smallest  Thin  Overhead     Share  Verdict
  digits-1         2         6     0       518  23.2287%  over ceiling
  digits-2         4         1     1       358  16.0539%  thin
  least-waste      4         3     0       160   7.1749%  accepted
  most-cover       2         6     0       410  18.3857%  accepted

  Accepted: least-waste, most-cover

  """

test "reports on a file or standard input" with scenarios {
  with_tool(() => {
    expect run_command("sizes.csv {options}") == CommandResult { stdout: "{tables}\n{summary}" }
    expect run_command("- {options}", input: sizes) == run_command("sizes.csv {options}")
  })
}

test "reads an untidy tally, whose last line has no newline" with scenarios {
  merged = """
    digits-1 (thin): 724 bytes of padding, 1 file without cover
    From  Pad to  Files  Padding
      17      32      2        4
      33      64      1       24  thin
     513   1,024      4      696
    Other sizes also round up to 1 leading binary digit.

    least-waste (accepted): 220 bytes of padding
    From  Pad to  Files  Padding
       0      40      3       20
      41     900      4      200
    Larger sizes round up to a power of two.

    most-cover (accepted): 220 bytes of padding
    From  Pad to  Files  Padding
       0      40      3       20
      41     900      4      200
    Larger sizes round up to a power of two.

    Tally:          7 files, 3,500 bytes
    Headers:        0 bytes each, 0 in all
    Ceiling:        875 bytes (25%) of padding and headers
    Minimum group:  2 files

    Plan         Steps  Smallest  Thin  Overhead     Share  Verdict
    digits-1         3         1     1       724  20.6858%  thin
    least-waste      2         3     0       220   6.2858%  accepted
    most-cover       2         3     0       220   6.2858%  accepted

    Accepted: least-waste, most-cover

    """

  rows = "photo,2,900,a\r\nvoice,1,40,b\r\nvideo,0,5000,c\r\nphoto,1,900,d\r\nsticker,2,30,e\r\n"
  untidy = "note,count,size,note\r\n{rows}photo,1,700,f"
  with_tool(() => {
    expect run_command("- --ceiling 25% --min-group 2", input: untidy)
      == CommandResult { stdout: merged }
  })
}

test "--show chooses the tables, even of a plan that isn't compared" with scenarios {
  chosen = """
    digits-4 (thin): 74 bytes of padding, 5 files without cover
    From  Pad to  Files  Padding
      89      96      3       18
      97     104      2        8  thin
     113     120      4        0
     129     144      1       14  thin
     193     208      2       16  thin
     241     256      3       18
    Other sizes also round up to 4 leading binary digits.

    digits-1 (over ceiling): 458 bytes of padding
    From  Pad to  Files  Padding
      65     128      9      202
     129     256      6      256
    Other sizes also round up to 1 leading binary digit.
    """

  with_tool(() => {
    expect run_command("sizes.csv {options} --show digits-4 --show digits-1")
      == CommandResult { stdout: "{chosen}\n\n{summary}" }
  })
}

test "every --show counts, up to digits-63, but only the last --ceiling does" with scenarios {
  just_over = """
    least-waste (over ceiling): 100 bytes of padding
    From  Pad to  Files  Padding
       0     100      5       30
     101     120      4        0
     121     200      3       70
     201     250      3        0
    Larger sizes round up to a power of two.

    digits-63 (thin): 0 bytes of padding, 5 files without cover
    From  Pad to  Files  Padding
      90      90      3        0
     100     100      2        0  thin
     120     120      4        0
     130     130      1        0  thin
     200     200      2        0  thin
     250     250      3        0
    Other sizes also round up to 63 leading binary digits.

    Tally:          15 files, 2,230 bytes
    Headers:        4 bytes each, 60 in all
    Ceiling:        159 bytes (7.1748%) of padding and headers
    Minimum group:  3 files

    Plan         Steps  Smallest  Thin  Overhead     Share  Verdict
    digits-1         2         6     0       518  23.2287%  over ceiling
    digits-2         4         1     1       358  16.0539%  over ceiling, thin
    digits-3         6         1     3       230  10.3140%  over ceiling, thin
    digits-4         6         1     3       134   6.0090%  thin
    least-waste      4         3     0       160   7.1749%  over ceiling
    most-cover       5         2     2       100   4.4844%  thin

    No plan is accepted.
    Groups of 3 files need a ceiling of 160 bytes (--ceiling 160B).
    This ceiling allows a minimum group of 2 files (--min-group 2).

    """

  more = "--show least-waste --show digits-63 --ceiling 7.1748%"
  with_tool(() => {
    expect run_command("sizes.csv {options} {more}")
      == CommandResult { exit_code: 1, stdout: just_over }
  })
}

test "--max-steps caps the custom plans, and judges the others" with scenarios {
  capped = """
    digits-2 (thin, too many steps): 298 bytes of padding, 1 file without cover
    From  Pad to  Files  Padding
      65      96      3       18
      97     128      6       88
     129     192      1       62  thin
     193     256      5      130
    Other sizes also round up to 2 leading binary digits.

    least-waste (accepted): 170 bytes of padding
    From  Pad to  Files  Padding
       0     100      5       30
     101     130      5       40
     131     250      5      100
    Larger sizes round up to a power of two.

    most-cover (accepted): 350 bytes of padding
    From  Pad to  Files  Padding
       0     120      9      130
     121     250      6      220
    Larger sizes round up to a power of two.

    Tally:          15 files, 2,230 bytes
    Headers:        4 bytes each, 60 in all
    Ceiling:        446 bytes (20%) of padding and headers
    Minimum group:  3 files
    Most steps:     3

    Plan         Steps  Smallest  Thin  Overhead     Share  Verdict
    digits-1         2         6     0       518  23.2287%  over ceiling
    digits-2         4         1     1       358  16.0539%  thin, too many steps
    least-waste      3         5     0       230  10.3140%  accepted
    most-cover       2         6     0       410  18.3857%  accepted

    Accepted: least-waste, most-cover

    """

  with_tool(() => {
    expect run_command("sizes.csv {options} --max-steps 3") == CommandResult { stdout: capped }
  })
}

test "a cap that isn't reached only adds its line, even at 2^63 - 1" with scenarios {
  lines = summary.replace("3 files\n", "3 files\nMost steps:     9,223,372,036,854,775,807\n")
  with_tool(() => {
    expect run_command("sizes.csv {options} --max-steps 9223372036854775807")
      == CommandResult { stdout: "{tables}\n{lines}" }
  })
}

test "empty files have no percentage" with scenarios {
  no_share = """
    digits-1 (accepted): 0 bytes of padding
    From  Pad to  Files  Padding
       0       0      1        0
    Other sizes also round up to 1 leading binary digit.

    least-waste (accepted): 0 bytes of padding
    From  Pad to  Files  Padding
       0       0      1        0
    Larger sizes round up to a power of two.

    most-cover (accepted): 0 bytes of padding
    From  Pad to  Files  Padding
       0       0      1        0
    Larger sizes round up to a power of two.

    Tally:          1 file, 0 bytes
    Headers:        0 bytes each, 0 in all
    Ceiling:        0 bytes (0%) of padding and headers
    Minimum group:  1 file

    Plan         Steps  Smallest  Thin  Overhead  Share  Verdict
    digits-1         1         1     0         0      -  accepted
    least-waste      1         1     0         0      -  accepted
    most-cover       1         1     0         0      -  accepted

    Accepted: digits-1, least-waste, most-cover

    """

  with_tool(() => {
    expect run_command("- --ceiling 0% --min-group 1", input: "size,count\n0,1\n")
      == CommandResult { stdout: no_share }
  })
}

test "the help says that - is standard input, and never output" with scenarios {
  with_tool(() => {
    run = run_command(each("--help", "-h"))
    expect run.exit_code == 0 and run.stderr == ""
    expect run.stdout.starts_with("usage: padplan [options] TALLY\n")
    expect run.stdout.ends_with("\n  -h, --help\n") and not run.stdout.contains("output")
    for name in ["TALLY", "--steps"] {
      line = run.stdout.lines().first_where(line => line.starts_with("  {name} ")) else ""
      expect line.count("- for standard input") == 1
    }
  })
}
