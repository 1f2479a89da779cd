// How the steps in a --steps file are judged and shown.
import server/scenarios { CommandResult, run_command, write_file }
import ../main { options, with_tool }

test "--steps adds the plan given, which --show can name" with scenarios {
  checked = """
    given (accepted): 200 bytes of padding
    From  Pad to  Files  Padding
       0     120      9      130
     121     200      3       70
     201     250      3        0
    Larger sizes round up to a power of two.

    Tally:          15 files, 2,230 bytes
    Headers:        4 bytes each, 60 in all
    Ceiling:        446 bytes (20%) of padding and headers
    Minimum group:  3 files
    Most steps:     3

    Plan         Steps  Smallest  Thin  Overhead     Share  Verdict
    digits-1         2         6     0       518  23.2287%  over ceiling
    digits-2         4         1     1       358  16.0539%  thin, too many steps
    least-waste      3         5     0       230  10.3140%  accepted
    most-cover       2         6     0       410  18.3857%  accepted
    given            3         3     0       260  11.6592%  accepted

    Accepted: least-waste, most-cover, given

    """

  with_tool(() => {
    steps = "pad_to\n120\n200\n250\n"
    expect run_command("sizes.csv {options} --max-steps 3 --steps - --show given", input: steps)
      == CommandResult { stdout: checked }
  })
}

test "given steps decide the exit code, though other plans are accepted" with scenarios {
  outgrown = """
    digits-1 (thin): 389 bytes of padding, 1 file without cover
    From  Pad to  Files  Padding
      17      32      3        6
      65     128      7      171
     257     512      1      212  thin
    Other sizes also round up to 1 leading binary digit.

    least-waste (accepted): 760 bytes of padding
    From  Pad to  Files  Padding
       0      30      3        0
      31      95      3        0
      96     300      5      760
    Larger sizes round up to a power of two.

    most-cover (accepted): 760 bytes of padding
    From  Pad to  Files  Padding
       0      30      3        0
      31      95      3        0
      96     300      5      760
    Larger sizes round up to a power of two.

    given (thin): 357 bytes of padding, 1 file without cover
    From  Pad to  Files  Padding
       0      40      3       30
      61     120      7      115
     257     512      1      212  thin
    Larger sizes round up to a power of two.

    Tally:          11 files, 1,115 bytes
    Headers:        0 bytes each, 0 in all
    Ceiling:        780 bytes (70%) of padding and headers
    Minimum group:  3 files
    Most steps:     3

    Plan         Steps  Smallest  Thin  Overhead     Share  Verdict
    digits-1         3         1     1       389  34.8879%  thin
    least-waste      3         3     0       760  68.1615%  accepted
    most-cover       3         3     0       760  68.1615%  accepted
    given            3         1     1       357  32.0180%  thin

    Accepted: least-waste, most-cover
    The given steps need other limits (--min-group 1).

    """

  with_tool(() => {
    write_file("next.csv", "size,count\n30,3\n95,3\n110,4\n300,1\n")
    write_file("live.csv", "note,pad_to\nvideo,250\nsticker,40\nphoto,120\nvoice,60\nphoto,120\n")
    limits = "next.csv --ceiling 70% --steps live.csv"
    expect run_command("{limits} --min-group 3 --max-steps 3")
      == CommandResult { exit_code: 1, stdout: outgrown }

    // The power of two above the last step counts against the cap.
    expect run_command("{limits} --min-group 1 --max-steps 3").exit_code == 0
    expect run_command("{limits} --min-group 1 --max-steps 2").stdout
      .contains("given (too many steps)")
  })
}

test "the sentence under given names a largest step that has no files" with scenarios {
  named = """
    given (accepted): 350 bytes of padding
    From  Pad to  Files  Padding
       0     120      9      130
     121     250      6      220
    Larger sizes round up to the next given step, or above 1,000 to a power of two.

    Tally:          15 files, 2,230 bytes
    Headers:        0 bytes each, 0 in all
    Ceiling:        446 bytes (20%) of padding and headers
    Minimum group:  3 files

    Plan         Steps  Smallest  Thin  Overhead     Share  Verdict
    digits-1         2         6     0       458  20.5382%  over ceiling
    digits-2         4         1     1       298  13.3633%  thin
    least-waste      4         3     0       100   4.4844%  accepted
    most-cover       2         6     0       350  15.6951%  accepted
    given            2         6     0       350  15.6951%  accepted

    Accepted: least-waste, most-cover, given

    """

  limits = "--ceiling 20% --min-group 3"
  with_tool(() => {
    write_file("live.csv", "pad_to\n120\n250\n1000\n")
    expect run_command("sizes.csv {limits} --steps live.csv --show given")
      == CommandResult { stdout: named }
  })
}

test "the largest given step is named even if it's above the highest step" with scenarios {
  named = """
    given (accepted): 350 bytes of padding
    From  Pad to  Files  Padding
       0     120      9      130
     121     250      6      220
    Larger sizes round up to the next given step, or above 1,000 to a power of two, but not past 800.

    Tally:          15 files, 2,230 bytes
    Headers:        4 bytes each, 60 in all
    Ceiling:        446 bytes (20%) of padding and headers
    Minimum group:  3 files
    Upload limit:   804 bytes

    Plan         Steps  Smallest  Thin  Overhead     Share  Verdict
    digits-1         2         6     0       518  23.2287%  over ceiling
    digits-2         4         1     1       358  16.0539%  thin
    least-waste      4         3     0       160   7.1749%  accepted
    most-cover       2         6     0       410  18.3857%  accepted
    given            2         6     0       410  18.3857%  accepted

    Accepted: least-waste, most-cover, given

    """

  with_tool(() => {
    write_file("live.csv", "pad_to\n1000\n120\n400\n250\n")
    expect run_command("sizes.csv {options} --upload-limit 804 --steps live.csv --show given")
      == CommandResult { stdout: named }
  })
}
