// How --upload-limit changes the plans and the report.
import server/scenarios { CommandResult, run_command, write_file }
import ../main { with_tool }

test "--upload-limit stops the padding at the limit less the header" with scenarios {
  stopped = """
    digits-1 (accepted): 422 bytes of padding
    From  Pad to  Files  Padding
      65     128      9      202
     129     250      6      220
    Other sizes also round up to 1 leading binary digit, but not past 250.

    least-waste (accepted): 100 bytes of padding
    From  Pad to  Files  Padding
       0     100      5       30
     101     120      4        0
     121     200      3       70
     201     250      3        0
    Larger sizes round up to a power of two, but not past 250.

    most-cover (accepted): 350 bytes of padding
    From  Pad to  Files  Padding
       0     120      9      130
     121     250      6      220
    Larger sizes round up to a power of two, but not past 250.

    Tally:          15 files, 2,230 bytes
    Headers:        4 bytes each, 60 in all
    Ceiling:        490 bytes (22%) of padding and headers
    Minimum group:  3 files
    Upload limit:   254 bytes

    Plan         Steps  Smallest  Thin  Overhead     Share  Verdict
    digits-1         2         6     0       482  21.6144%  accepted
    digits-2         4         1     1       328  14.7086%  thin
    least-waste      4         3     0       160   7.1749%  accepted
    most-cover       2         6     0       410  18.3857%  accepted

    Accepted: digits-1, least-waste, most-cover

    """

  limits = "--ceiling 22% --min-group 3 --header 4"
  with_tool(() => {
    expect run_command("sizes.csv {limits} --upload-limit 254") == CommandResult { stdout: stopped }
  })
}

test "videos are padded to the upload limit, whose line follows the cap's" with scenarios {
  videos = """
    digits-1 (over ceiling): 81,242,688 bytes of padding
          From      Pad to  Files     Padding
       262,145     524,288     10   1,242,880
    67,108,865  99,999,952      4  79,999,808
    Other sizes also round up to 1 leading binary digit, but not past 99,999,952.

    Tally:          14 files, 324,000,000 bytes
    Headers:        48 bytes each, 672 in all
    Ceiling:        48,600,000 bytes (15%) of padding and headers
    Minimum group:  4 files
    Most steps:     2
    Upload limit:   100,000,000 bytes

    Plan         Steps  Smallest  Thin    Overhead     Share  Verdict
    digits-1         2         4     0  81,243,360  25.0752%  over ceiling
    digits-2         3         4     0  80,588,000  24.8729%  over ceiling, too many steps
    digits-3         4         2     2  48,032,576  14.8249%  thin, too many steps
    least-waste      2         4     0  41,000,672  12.6546%  accepted
    most-cover       2         4     0  41,000,672  12.6546%  accepted

    Accepted: least-waste, most-cover

    """

  limits = "--ceiling 15% --min-group 4 --header 48 --max-steps 2"
  with_tool(() => {
    write_file("videos.csv", "size,count\n300000,5\n500000,5\n70000000,2\n90000000,2\n")
    expect run_command("videos.csv {limits} --upload-limit 100000000 --show digits-1")
      == CommandResult { stdout: videos }
  })
}

test "an upload limit that isn't reached is still named" with scenarios {
  unreached = """
    digits-2 (over ceiling, thin): 298 bytes of padding, 4 files without cover
    From  Pad to  Files  Padding
      65      96      3       18  thin
      97     128      6       88
     129     192      1       62  thin
     193     256      5      130
    Other sizes also round up to 2 leading binary digits, but not past 996.

    least-waste (over ceiling): 170 bytes of padding
    From  Pad to  Files  Padding
       0     100      5       30
     101     130      5       40
     131     250      5      100
    Larger sizes round up to a power of two, but not past 996.

    Tally:          15 files, 2,230 bytes
    Headers:        4 bytes each, 60 in all
    Ceiling:        100 bytes of padding and headers
    Minimum group:  4 files
    Upload limit:   1,000 bytes

    Plan         Steps  Smallest  Thin  Overhead     Share  Verdict
    digits-1         2         6     0       518  23.2287%  over ceiling
    digits-2         4         1     2       358  16.0539%  over ceiling, thin
    digits-3         6         1     5       230  10.3140%  over ceiling, thin
    digits-4         6         1     5       134   6.0090%  over ceiling, thin
    digits-5         6         1     5        90   4.0359%  thin
    least-waste      3         5     0       230  10.3140%  over ceiling
    most-cover       5         2     4       100   4.4844%  thin

    No plan is accepted.
    Groups of 4 files need a ceiling of 230 bytes (--ceiling 230B).
    This ceiling allows a minimum group of 2 files (--min-group 2).

    """

  limits = "--ceiling 100B --min-group 4 --header 4"
  with_tool(() => {
    expect run_command("sizes.csv {limits} --upload-limit 1000 --show digits-2 --show least-waste")
      == CommandResult { exit_code: 1, stdout: unreached }
  })
}

test "an upload limit may leave room for only the header" with scenarios {
  (bytes, printed) = each((0, "0 bytes"), (1, "1 byte"))
  with_tool(() => {
    limits = "--ceiling 1B --min-group 1 --header {bytes} --upload-limit {bytes}"
    run = run_command("- {limits}", input: "size,count\n0,1\n")
    expect run.exit_code == 0 and run.stdout.contains("\nUpload limit:   {printed}\n\n")
    expect run.stdout.contains("\nLarger sizes round up to a power of two, but not past 0.\n")
  })
}

test "given steps above the highest step give way to it" with scenarios {
  lowered = """
    given (accepted): 410 bytes of padding
    From  Pad to  Files  Padding
       0     120      9      130
     121     260      6      280
    Larger sizes round up to a power of two, but not past 260.

    Tally:          15 files, 2,230 bytes
    Headers:        0 bytes each, 0 in all
    Ceiling:        446 bytes (20%) of padding and headers
    Minimum group:  3 files
    Upload limit:   260 bytes

    Plan         Steps  Smallest  Thin  Overhead     Share  Verdict
    digits-1         2         6     0       458  20.5382%  over ceiling
    digits-2         4         1     1       298  13.3633%  thin
    least-waste      4         3     0       100   4.4844%  accepted
    most-cover       2         6     0       350  15.6951%  accepted
    given            2         6     0       410  18.3857%  accepted

    Accepted: least-waste, most-cover, given

    """

  limits = "--ceiling 20% --min-group 3"
  with_tool(() => {
    write_file("live.csv", "pad_to\n120\n1000\n2000\n")
    expect run_command("sizes.csv {limits} --upload-limit 260 --steps live.csv --show given")
      == CommandResult { stdout: lowered }
  })
}

test "the highest step can be thin, and starts above the last power of two that fits"
    with scenarios {
  thin = """
    given (thin): 245 bytes of padding, 1 file without cover
    From  Pad to  Files  Padding
       0      40      3       30
      41     120      7      115
     257     400      1      100  thin
    Larger sizes round up to a power of two, but not past 400.

    Tally:          11 files, 1,115 bytes
    Headers:        4 bytes each, 44 in all
    Ceiling:        780 bytes (70%) of padding and headers
    Minimum group:  3 files
    Upload limit:   404 bytes

    Plan         Steps  Smallest  Thin  Overhead     Share  Verdict
    digits-1         3         1     1       321  28.7893%  thin
    least-waste      3         3     0       804  72.1077%  over ceiling
    most-cover       4         1     1        44   3.9462%  thin
    given            3         1     1       289  25.9193%  thin

    No plan is accepted.
    Groups of 3 files need a ceiling of 804 bytes (--ceiling 804B).
    This ceiling allows a minimum group of 1 file (--min-group 1).
    The given steps need other limits (--min-group 1).

    """

  limits = "--ceiling 70% --min-group 3 --header 4"
  with_tool(() => {
    write_file("next.csv", "size,count\n30,3\n95,3\n110,4\n300,1\n")
    write_file("live.csv", "pad_to\n40\n120\n250\n")
    expect run_command("next.csv {limits} --upload-limit 404 --steps live.csv --show given")
      == CommandResult { exit_code: 1, stdout: thin }
  })
}
