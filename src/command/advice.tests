// What the report advises if no plan is accepted, and then if the given steps aren't.
import server/scenarios { CommandResult, run_command, write_file }
import ../main { with_tool }
import ../printed { number_after }
import ../samples {
  GivenSteps, SmallCap, SmallCount, SmallRows, SmallSize, WideRows, limit_above, tally_csv,
}
import ../tally { FileSize }

// The value of an advised option, with one byte less, one file more or one step fewer.
fn tightened(option: Str, value: Str) -> Text {
  amount = i128.parse(value.trim_suffix("B"))
  match option {
    "--ceiling" => "{amount - 1}B"
    "--min-group" => "{amount + 1}"
    else => "{amount - 1}"
  }
}

// The command passes with the advised options, and fails if any one is tightened or left out. They
// can simply be added to it, since the last of a repeated option counts.
fn expect_just_enough(command: Str, advice: Str) {
  expect run_command("{command} {advice}").exit_code == 0

  words = advice.split(' ').list()
  for at in 0..words.size by 2 {
    (option, value) = (words[at], words[at + 1])
    expect run_command("{command} {advice} {option} {tightened(option, value)}").exit_code == 1
    expect run_command("{command} {advice.replace("{option} {value}", "")}").exit_code == 1
  }
}

fn expect_rejection(arguments: Str, cost: Str, cover: Str) {
  run = run_command("sizes.csv --header 4 {arguments}")
  expect run.exit_code == 1
  expect run.stdout.contains("\nNo plan is accepted.\n{cost}\n{cover}\n")
}

test "says what would have to change if no plan is accepted" with scenarios {
  with_tool(() => {
    expect_rejection(
      "--ceiling 229B --min-group 5",
      "Groups of 5 files need a ceiling of 230 bytes (--ceiling 230B).",
      "This ceiling allows a minimum group of 3 files (--min-group 3).",
    )
    expect run_command("sizes.csv --header 4 --ceiling 230B --min-group 5").exit_code == 0
    expect run_command("sizes.csv --header 4 --ceiling 229B --min-group 3").exit_code == 0
    expect_rejection(
      "--ceiling 59B --min-group 16",
      "The tally has only 15 files, which is less than the minimum group.",
      "The headers alone are over this ceiling.",
    )
  })
}

test "too few files and too large a header get near misses, and no advised option" with scenarios {
  hopeless = """
    least-waste (over ceiling, thin): 1,520 bytes of padding, 15 files without cover
    From  Pad to  Files  Padding
       0     250     15    1,520  thin
    Larger sizes round up to a power of two.

    most-cover (over ceiling, thin): 0 bytes of padding, 15 files without cover
    From  Pad to  Files  Padding
       0      90      3        0  thin
      91     100      2        0  thin
     101     120      4        0  thin
     121     130      1        0  thin
     131     200      2        0  thin
     201     250      3        0  thin
    Larger sizes round up to a power of two.

    Tally:          15 files, 2,230 bytes
    Headers:        4 bytes each, 60 in all
    Ceiling:        59 bytes of padding and headers
    Minimum group:  16 files

    Plan         Steps  Smallest  Thin  Overhead     Share  Verdict
    digits-1         2         6     2       518  23.2287%  over ceiling, thin
    digits-2         4         1     4       358  16.0539%  over ceiling, thin
    digits-3         6         1     6       230  10.3140%  over ceiling, thin
    digits-4         6         1     6       134   6.0090%  over ceiling, thin
    digits-5         6         1     6        90   4.0359%  over ceiling, thin
    digits-6         6         1     6        68   3.0494%  over ceiling, thin
    digits-7         6         1     6        60   2.6906%  over ceiling, thin
    least-waste      1        15     1     1,580  70.8521%  over ceiling, thin
    most-cover       6         1     6        60   2.6906%  over ceiling, thin

    No plan is accepted.
    The tally has only 15 files, which is less than the minimum group.
    The headers alone are over this ceiling.

    """

  with_tool(() => {
    expect run_command("sizes.csv --ceiling 59B --min-group 16 --header 4")
      == CommandResult { exit_code: 1, stdout: hopeless }
  })
}

test "the advised ceiling and group are for the cap that was given" with scenarios {
  with_tool(() => {
    expect_rejection(
      "--ceiling 400B --min-group 6 --max-steps 2",
      "Groups of 6 files need a ceiling of 410 bytes (--ceiling 410B).",
      "This ceiling allows a minimum group of 5 files (--min-group 5).",
    )
    expect_rejection(
      "--ceiling 60B --min-group 1 --max-steps 1",
      "Groups of 1 file need a ceiling of 1,580 bytes (--ceiling 1580B).",
      "No plan of at most 1 step is within this ceiling.",
    )
    expect_rejection(
      "--ceiling 59B --min-group 1 --max-steps 2",
      "Groups of 1 file need a ceiling of 380 bytes (--ceiling 380B).",
      "The headers alone are over this ceiling.",
    )
  })
}

test "names the lowest cap that would do, if only the cap is in the way" with scenarios {
  too_few = """
    least-waste (over ceiling): 320 bytes of padding
    From  Pad to  Files  Padding
       0     130     10      220
     131     250      5      100
    Larger sizes round up to a power of two.

    most-cover (over ceiling): 320 bytes of padding
    From  Pad to  Files  Padding
       0     130     10      220
     131     250      5      100
    Larger sizes round up to a power of two.

    Tally:          15 files, 2,230 bytes
    Headers:        0 bytes each, 0 in all
    Ceiling:        200 bytes of padding and headers
    Minimum group:  2 files
    Most steps:     2

    Plan         Steps  Smallest  Thin  Overhead     Share  Verdict
    digits-1         2         6     0       458  20.5382%  over ceiling
    digits-2         4         1     1       298  13.3633%  over ceiling, thin, too many steps
    digits-3         6         1     1       170   7.6234%  thin, too many steps
    least-waste      2         5     0       320  14.3498%  over ceiling
    most-cover       2         5     0       320  14.3498%  over ceiling

    No plan is accepted.
    Groups of 2 files need a ceiling of 320 bytes (--ceiling 320B).
    No plan of at most 2 steps is within this ceiling.
    These limits need 3 steps (--max-steps 3).

    """

  limits = "sizes.csv --ceiling 200B --min-group 2 --max-steps 2"
  with_tool(() => {
    expect run_command("{limits} --show least-waste --show most-cover")
      == CommandResult { exit_code: 1, stdout: too_few }
    expect run_command("sizes.csv --ceiling 200B --min-group 6 --max-steps 2").stdout
      .ends_with("\nNo plan of at most 2 steps is within this ceiling.\n")
  })
}

test "an advised cap of 1,000 or more has commas, but its option doesn't" with scenarios {
  rows = List.filled_by(1001, size => "{size},1\n").join("")
  with_tool(() => {
    run = run_command("- --ceiling 0B --min-group 1 --max-steps 1000", input: "size,count\n{rows}")
    expect run.stdout.contains("\nMost steps:     1,000\n")
    expect run.stdout.contains("\nNo plan of at most 1,000 steps is within this ceiling.\n")
    expect run.stdout.ends_with("\nThese limits need 1,001 steps (--max-steps 1001).\n")
  })
}

test "advice of 1,000 or more is also printed in a form that the options accept" with scenarios {
  with_tool(() => {
    write_file("photos.csv", "size,count\n1000000,1500\n1200000,1500\n")
    advice = run_command("photos.csv --ceiling 1% --min-group 2000").stdout
    expect run_command("photos.csv --ceiling 300000000B --min-group 2000").exit_code == 0
    expect run_command("photos.csv --ceiling 1% --min-group 1500").exit_code == 0
    expect advice.contains("300000000B") and advice.contains("1500")
  })
}

test "advice can be followed even if its ceiling needs more than 64 bits" with scenarios {
  advice = """
    least-waste (over ceiling): 18,446,744,073,709,551,616 bytes of padding
    From                     Pad to  Files                     Padding
       0  4,611,686,018,427,387,904      5  18,446,744,073,709,551,616
    Larger sizes round up to a power of two.

    Tally:          5 files, 4,611,686,018,427,387,904 bytes
    Headers:        0 bytes each, 0 in all
    Ceiling:        0 bytes of padding and headers
    Minimum group:  5 files

    Plan         Steps  Smallest  Thin                    Overhead      Share  Verdict
    digits-1         2         1     2                           0    0.0000%  thin
    least-waste      1         5     0  18,446,744,073,709,551,616  400.0000%  over ceiling
    most-cover       2         1     2                           0    0.0000%  thin

    No plan is accepted.
    Groups of 5 files need a ceiling of 18,446,744,073,709,551,616 bytes (--ceiling 18446744073709551616B).
    This ceiling allows a minimum group of 1 file (--min-group 1).

    """

  with_tool(() => {
    write_file("huge.csv", "size,count\n0,4\n4611686018427387904,1\n")
    expect run_command("huge.csv --ceiling 0B --min-group 5 --show least-waste")
      == CommandResult { exit_code: 1, stdout: advice }
    expect run_command("huge.csv --min-group 5 --ceiling 18446744073709551616B").exit_code == 0
    expect run_command("huge.csv --min-group 5 --ceiling 18446744073709551615B").exit_code == 1
  })
}

// The cap comes apart from the rest of the command, since no later option could lift it.
fn expect_exact_advice(uncapped: Str, files: i128, min_group: i128, cap: i128?) {
  command = uncapped + (cap.map(steps => " --max-steps {steps}") else "")
  run = run_command(command)
  expect run.exit_code == if run.stdout.contains("\nAccepted: ") { 0 } else { 1 }
  if run.exit_code == 0 { return }

  var advice = List<Text>()
  if number_after("need a ceiling of ", run.stdout) is some(bytes) {
    advice.push("--ceiling {bytes}B")
  } else {
    expect number_after("The tally has only ", run.stdout) == files and files < min_group
  }

  if number_after("allows a minimum group of ", run.stdout) is some(group) {
    advice.push("--min-group {group}")
  } else if number_after("No plan of at most ", run.stdout) is some(steps) {
    expect cap == steps
    expect run_command("{command} --min-group 1").exit_code == 1
    expect run_command("{uncapped} --min-group 1").exit_code == 0
  } else {
    expect run.stdout.ends_with("The headers alone are over this ceiling.\n")
    expect run_command("{uncapped} --min-group 1").exit_code == 1
    expect run_command("{uncapped} --min-group 1 --header 0").exit_code == 0
  }

  if number_after("These limits need ", run.stdout) is some(steps) {
    advice.push("--max-steps {steps}")
  } else {
    expect run_command(uncapped).exit_code == 1
  }

  for option in advice {
    expect run.stdout.contains("({option})")
    expect_just_enough(command, option)
  }
}

test "the printed advice works, and one byte less or one file more doesn't" (
  rows: WideRows,
  header: FileSize,
  amount: u32,
  is_percentage: Bool,
  eighths: u8,
) with scenarios {
  files = i128(rows.sum(row => row.1))
  min_group = 1 + files * (eighths % 9) / 8
  ceiling = if is_percentage { "{amount}%" } else { "{amount}B" }
  with_tool(() => {
    write_file("drawn.csv", tally_csv(rows))
    command = "drawn.csv --header {header} --ceiling {ceiling} --min-group {min_group}"
    expect_exact_advice(command, files, min_group, cap: none)
  })
}

test "the printed advice works under a cap, and one step fewer doesn't" (
  rows: SmallRows,
  header: Bool,
  ceiling: u8,
  min_group: SmallCount,
  cap: SmallCap,
) with scenarios {
  with_tool(() => {
    write_file("drawn.csv", tally_csv(rows))
    command = "drawn.csv --header {Int(header)} --ceiling {ceiling}B --min-group {min_group}"
    expect_exact_advice(command, rows.sum(row => i128(row.1)), min_group, cap)
  })
}

test "the given steps get advice of their own, after the rest" with scenarios {
  advice = """
    given (over ceiling): 1,520 bytes of padding
    From  Pad to  Files  Padding
       0     250     15    1,520
    Larger sizes round up to a power of two.

    Tally:          15 files, 2,230 bytes
    Headers:        0 bytes each, 0 in all
    Ceiling:        1 byte of padding and headers
    Minimum group:  3 files

    Plan         Steps  Smallest  Thin  Overhead     Share  Verdict
    digits-1         2         6     0       458  20.5382%  over ceiling
    digits-2         4         1     1       298  13.3633%  over ceiling, thin
    digits-3         6         1     3       170   7.6234%  over ceiling, thin
    digits-4         6         1     3        74   3.3184%  over ceiling, thin
    digits-5         6         1     3        30   1.3453%  over ceiling, thin
    digits-6         6         1     3         8   0.3588%  over ceiling, thin
    digits-7         6         1     3         0   0.0000%  thin
    least-waste      4         3     0       100   4.4844%  over ceiling
    most-cover       6         1     3         0   0.0000%  thin
    given            1        15     0     1,520  68.1615%  over ceiling

    No plan is accepted.
    Groups of 3 files need a ceiling of 100 bytes (--ceiling 100B).
    This ceiling allows a minimum group of 1 file (--min-group 1).
    The given steps need other limits (--ceiling 1520B).

    """

  limits = "--ceiling 1B --min-group 3"
  with_tool(() => {
    write_file("live.csv", "pad_to\n250\n")
    expect run_command("sizes.csv {limits} --show given --steps live.csv")
      == CommandResult { exit_code: 1, stdout: advice }
  })
}

test "the given steps get advice though other plans are accepted, and they aren't shown"
    with scenarios {
  advice = """
    least-waste (accepted): 100 bytes of padding
    From  Pad to  Files  Padding
       0     100      5       30
     101     120      4        0
     121     200      3       70
     201     250      3        0
    Larger sizes round up to a power of two.

    Tally:          15 files, 2,230 bytes
    Headers:        0 bytes each, 0 in all
    Ceiling:        100 bytes of padding and headers
    Minimum group:  3 files

    Plan         Steps  Smallest  Thin  Overhead     Share  Verdict
    digits-1         2         6     0       458  20.5382%  over ceiling
    digits-2         4         1     1       298  13.3633%  over ceiling, thin
    digits-3         6         1     3       170   7.6234%  over ceiling, thin
    digits-4         6         1     3        74   3.3184%  thin
    least-waste      4         3     0       100   4.4844%  accepted
    most-cover       4         3     0       100   4.4844%  accepted
    given            1        15     0     1,520  68.1615%  over ceiling

    Accepted: least-waste, most-cover
    The given steps need other limits (--ceiling 1520B).

    """

  limits = "--ceiling 100B --min-group 3"
  with_tool(() => {
    write_file("live.csv", "pad_to\n250\n")
    expect run_command("sizes.csv {limits} --show least-waste --steps live.csv")
      == CommandResult { exit_code: 1, stdout: advice }
  })
}

test "the advice for the given steps names the ceiling, the group and the cap in order"
    with scenarios {
  advice = """
    given (over ceiling, thin, too many steps): 130 bytes of padding, 1 file without cover
    From  Pad to  Files  Padding
       0     100      5       30
     101     120      4        0
     121     130      1        0  thin
     131     250      5      100
    Larger sizes round up to the next given step, or above 5,000 to a power of two.

    Tally:          15 files, 2,230 bytes
    Headers:        4 bytes each, 60 in all
    Ceiling:        100 bytes of padding and headers
    Minimum group:  3 files
    Most steps:     3

    Plan         Steps  Smallest  Thin  Overhead     Share  Verdict
    digits-1         2         6     0       518  23.2287%  over ceiling
    digits-2         4         1     1       358  16.0539%  over ceiling, thin, too many steps
    digits-3         6         1     3       230  10.3140%  over ceiling, thin, too many steps
    digits-4         6         1     3       134   6.0090%  over ceiling, thin, too many steps
    digits-5         6         1     3        90   4.0359%  thin, too many steps
    least-waste      3         5     0       230  10.3140%  over ceiling
    most-cover       3         5     0       230  10.3140%  over ceiling
    given            4         1     1       190   8.5202%  over ceiling, thin, too many steps

    No plan is accepted.
    Groups of 3 files need a ceiling of 230 bytes (--ceiling 230B).
    No plan of at most 3 steps is within this ceiling.
    The given steps need other limits (--ceiling 190B --min-group 1 --max-steps 4).

    """

  limits = "--ceiling 100B --min-group 3 --header 4 --max-steps 3"
  with_tool(() => {
    write_file("live.csv", "pad_to\n100\n120\n130\n250\n5000\n")
    expect run_command("sizes.csv {limits} --show given --steps live.csv")
      == CommandResult { exit_code: 1, stdout: advice }
  })
}

test "the advice for the given steps leaves out a limit that they meet" with scenarios {
  advice = """
    given (over ceiling, too many steps): 130 bytes of padding
    From  Pad to  Files  Padding
       0     100      5       30
     101     120      4        0
     121     130      1        0
     131     250      5      100
    Larger sizes round up to a power of two.

    Tally:          15 files, 2,230 bytes
    Headers:        4 bytes each, 60 in all
    Ceiling:        160 bytes of padding and headers
    Minimum group:  1 file
    Most steps:     3

    Plan         Steps  Smallest  Thin  Overhead     Share  Verdict
    digits-1         2         6     0       518  23.2287%  over ceiling
    digits-2         4         1     0       358  16.0539%  over ceiling, too many steps
    digits-3         6         1     0       230  10.3140%  over ceiling, too many steps
    digits-4         6         1     0       134   6.0090%  too many steps
    least-waste      3         5     0       230  10.3140%  over ceiling
    most-cover       3         5     0       230  10.3140%  over ceiling
    given            4         1     0       190   8.5202%  over ceiling, too many steps

    No plan is accepted.
    Groups of 1 file need a ceiling of 230 bytes (--ceiling 230B).
    No plan of at most 3 steps is within this ceiling.
    These limits need 4 steps (--max-steps 4).
    The given steps need other limits (--ceiling 190B --max-steps 4).

    """

  limits = "--ceiling 160B --min-group 1 --header 4 --max-steps 3"
  with_tool(() => {
    write_file("live.csv", "pad_to\n100\n120\n130\n250\n")
    expect run_command("sizes.csv {limits} --show given --steps live.csv")
      == CommandResult { exit_code: 1, stdout: advice }
  })
}

fn expect_exact_advice_for_given(command: Str) {
  run = run_command(command)
  (_, some(ending)) = run.stdout.cut_text("\nThe given steps need other limits (") else {
    expect run.exit_code == 0
    return
  }

  advice = ending.strip_suffix(").\n") else panic("the advice should be the last line")
  expect run.exit_code == 1
  expect_just_enough(command, advice)
}

test "a failed check of given steps ends with just the options that pass it, and no tighter" (
  rows: SmallRows,
  steps: GivenSteps,
  header: SmallSize,
  percent: u8,
  min_group: SmallCount,
  cap: SmallCap?,
  room: SmallSize?,
) with scenarios {
  var limits = "--header {header} --ceiling {percent}% --min-group {min_group}"
  if cap is some(most) { limits += " --max-steps {most}" }
  if limit_above(rows, header, room) is some(limit) { limits += " --upload-limit {limit}" }

  with_tool(() => {
    write_file("drawn.csv", tally_csv(rows))
    write_file("live.csv", "pad_to\n{steps.map(step => "{step}\n").join("")}")
    expect_exact_advice_for_given("drawn.csv --steps live.csv {limits}")
  })
}

test "the advice for the given steps can be followed when its numbers are large" with scenarios {
  steps = List.filled_by(1001, step => "{step * 2}\n").join("")
  rows = List.filled_by(1001, step => "{step * 2},1000\n").join("")
  command = "huge.csv --steps live.csv --ceiling 0B --min-group 1001 --max-steps 1"
  with_tool(() => {
    write_file("huge.csv", "size,count\n{rows}2305843009213693953,1000\n")
    write_file("live.csv", "pad_to\n{steps}")
    expect run_command(command).stdout
      .ends_with("(--ceiling 2305843009213693951000B --min-group 1000 --max-steps 1002).\n")
    expect_exact_advice_for_given(command)
  })
}
