// The options and files that the command refuses, and how it complains of them.
import server/scenarios { CommandResult, run_command, write_file }
import ../main { options, sizes, with_tool }

fn refusal(message: Str) -> CommandResult {
  CommandResult { exit_code: 2, stderr: "padplan: {message}\n" }
}

test "both limits are needed, and are checked" with scenarios {
  with_tool(() => {
    expect run_command("sizes.csv --min-group 3") == refusal("--ceiling is needed (see --help)")
    expect run_command("sizes.csv --ceiling 1%") == refusal("--min-group is needed (see --help)")
    expect run_command("sizes.csv --ceiling 1% --min-group 0")
      == refusal("--min-group must be at least 1 (see --help)")
    expect run_command("sizes.csv --ceiling 10 --min-group 3").exit_code == 2
  })
}

test "a cap is a plain number, from 1 to 2^63 - 1" with scenarios {
  with_tool(() => {
    expect run_command("sizes.csv {options} --max-steps 0")
      == refusal("--max-steps must be at least 1 (see --help)")
    for cap in ["9223372036854775808", "-1", "1,000", "2.5"] {
      expect run_command("sizes.csv {options} --max-steps={cap}").exit_code == 2
    }
  })
}

test "an upload limit is a plain number, from the header to 2^62" with scenarios {
  with_tool(() => {
    expect run_command("sizes.csv --ceiling 20% --min-group 3 --upload-limit 100MB")
      == refusal("--upload-limit has to be an integer (see --help)")
    for limit in ["4611686018427387905", "-1", "1,000", "300B"] {
      expect run_command("sizes.csv {options} --upload-limit={limit}").exit_code == 2
    }

    expect run_command("sizes.csv {options} --upload-limit 3")
      == refusal("--upload-limit can't be less than --header (see --help)")
    expect run_command("sizes.csv {options} --upload-limit 4611686018427387904").stdout
      .contains("but not past 4,611,686,018,427,387,900.\n")
  })
}

test "--export takes only a custom plan, and no --show" with scenarios {
  with_tool(() => {
    expect run_command("sizes.csv {options} --export {each("digits-1", "given", "least_waste")}")
      == refusal("--export must be least-waste or most-cover (see --help)")
    expect run_command("sizes.csv {options} --export least-waste --show least-waste")
      == refusal("--export can't be used with --show (see --help)")
  })
}

test "options that clash with --steps, or need it" with scenarios {
  with_tool(() => {
    write_file("live.csv", "pad_to\n250\n")
    expect run_command(
      "sizes.csv --ceiling 20% --min-group 3 --export least-waste --steps live.csv"
    ) == refusal("--export can't be used with --steps (see --help)")
    expect run_command("sizes.csv {options} --show given")
      == refusal("--show given needs --steps (see --help)")
    expect run_command("- {options} --steps -", input: sizes)
      == refusal("the tally and --steps can't both be standard input (see --help)")
  })
}

test "says what's wrong with a tally" with scenarios {
  with_tool(() => {
    write_file("photo.jpg", [0xff, 0xd8])
    expect run_command("photo.jpg {options}") == refusal("the tally isn't UTF-8 text")
    expect run_command("gone.csv {options}") == refusal(`"gone.csv": no such file or folder`)
    expect run_command("- {options}", input: "size,count\n") == refusal("the tally has no files")
    expect run_command("- {options}", input: "size,count\n90,3\n1k,2\n")
      == refusal("size: must be a whole number from 0 to 4611686018427387904, on line 3")
    expect run_command("- {options}", input: "size,count\n90,\n")
      == refusal("count: is empty, but must be a whole number, on line 2")
    expect run_command("- {options}", input: "size\n90\n")
      == refusal("count: there's no column with this name, on line 1")
  })
}

test "says what's wrong with a steps file" with scenarios {
  (contents, complaint) = each(
    ("pad_to\n", "it has no rows"),
    (
      "pad_to\n120\n1k\n",
      "pad_to: must be a whole number from 0 to 4611686018427387904, on line 3",
    ),
  )
  with_tool(() => {
    write_file("live.csv", contents)
    write_file("photo.jpg", [0xff, 0xd8])
    command = "sizes.csv --ceiling 20% --min-group 3 --steps"
    expect run_command("{command} live.csv") == refusal("the steps file: {complaint}")
    expect run_command("{command} photo.jpg") == refusal("the steps file: it isn't UTF-8 text")
    expect run_command("{command} gone.csv")
      == refusal(`the steps file: "gone.csv": no such file or folder`)
  })
}

test "a whole number that's too large is refused with its column's range" with scenarios {
  counts = "must be a whole number from 0 to 9223372036854775807"
  file_sizes = "must be a whole number from 0 to 4611686018427387904"
  with_tool(() => {
    expect run_command("- {options}", input: "size,count\n1,9223372036854775808\n")
      == refusal("count: {counts}, on line 2")
    expect run_command("- {options}", input: "size,count\n18446744073709551615,1\n")
      == refusal("size: {file_sizes}, on line 2")
    expect run_command("sizes.csv {options} --steps -", input: "pad_to\n250\n1{"0".repeat(45)}\n")
      == refusal("the steps file: pad_to: {file_sizes}, on line 3")
  })
}

test "any whole number above a column's range is refused with the column, the range and the line" (
  excess: u64,
  zeros: u8,
  good_rows: u8,
) with scenarios {
  (column, largest, input, header, row) = each(
    ("size", "4611686018427387904", "-", "size,count", "N,1"),
    ("count", "9223372036854775807", "-", "size,count", "1,N"),
    ("pad_to", "4611686018427387904", "sizes.csv --steps -", "pad_to", "N"),
  )
  digits = "{i128.parse(largest) + 1 + excess}"
  before = "{header}\n" + "{row.replace("N", "1")}\n".repeat(good_rows)
  with_tool(() => {
    // The CSV library takes a sign, spaces, quotes and a fraction of 0 too.
    for number in [digits, digits + "0".repeat(zeros), " +{digits} ", "\"{digits}.0\""] {
      run = run_command("{input} {options}", input: before + row.replace("N", number))
      expect run.exit_code == 2 and run.stdout == "" and run.stderr.contains(" {column}: must be ")
      expect run.stderr.ends_with(" 0 to {largest}, on line {Int(good_rows) + 2}\n")
    }
  })
}

test "a tally with a file that's over the upload limit before it's padded is refused"
    with scenarios {
  more = each("", " --show digits-1", " --export least-waste", " --steps live.csv")
  with_tool(() => {
    write_file("live.csv", "pad_to\n250\n120\n")
    expect run_command("sizes.csv {options} --upload-limit 254{more}").exit_code == 0
    expect run_command("sizes.csv {options} --upload-limit 253{more}")
      == refusal("the tally has a file of size 250, but --upload-limit only leaves room for 249")
  })
}

test "a bad steps file is complained of before an oversized file" with scenarios {
  range = "must be a whole number from 0 to 4611686018427387904"
  with_tool(() => {
    write_file("live.csv", "pad_to\n120\n1k\n")
    expect run_command("sizes.csv {options} --upload-limit 253 --steps live.csv")
      == refusal("the steps file: pad_to: {range}, on line 3")
  })
}

test "an oversized file is found in any row and at any size, unless its count is 0" with scenarios {
  most = "4611686018427387904"
  command = "- --ceiling {most}B --min-group 1 --header {most} --upload-limit {most}"
  with_tool(() => {
    expect run_command(command, input: "size,count\n{most},0\n0,1\n").exit_code == 0
    expect run_command(command, input: "size,count\n{most},1\n0,1\n") == refusal(
      "the tally has a file of size 4,611,686,018,427,387,904, but --upload-limit only leaves room for 0"
    )
  })
}
