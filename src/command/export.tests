// What --export prints, and that its steps can be given back.
import server/scenarios { CommandResult, run_command, write_file }
import ../main { options, with_tool }
import ../printed { figures_of }
import ../samples { SmallCap, WideRows, tally_csv }
import ../tally { FileSize }

test "--export prints a custom plan's steps in place of the report" with scenarios {
  with_tool(() => {
    expect run_command("sizes.csv {options} --export least-waste")
      == CommandResult { stdout: "pad_to\n100\n120\n200\n250\n" }
    expect run_command("sizes.csv {options} --export most-cover")
      == CommandResult { stdout: "pad_to\n120\n250\n" }

    write_file("round.csv", "size,count\n1000,2\n2000,2\n3000,2\n")
    expect run_command("round.csv --ceiling 20% --min-group 2 --max-steps 2 --export least-waste")
      == CommandResult { stdout: "pad_to\n1000\n3000\n" }
  })
}

test "a plan that isn't accepted isn't exported" with scenarios {
  with_tool(() => {
    expect run_command("sizes.csv --ceiling 200B --min-group 2 --max-steps 2 --export most-cover")
      == CommandResult {
        exit_code: 1,
        stderr: "padplan: most-cover isn't accepted: over ceiling\n",
      }

    expect run_command("sizes.csv --ceiling 0B --min-group 16 --export least-waste")
      == CommandResult {
        exit_code: 1,
        stderr: "padplan: least-waste isn't accepted: over ceiling, thin\n",
      }
  })
}

test "an export doesn't add the highest step" with scenarios {
  with_tool(() => {
    expect run_command("sizes.csv {options} --max-steps 3 --upload-limit 300 --export least-waste")
      == CommandResult { stdout: "pad_to\n100\n130\n250\n" }
  })
}

test "exported steps come back with the same table and figures" (
  rows: WideRows,
  header: u8,
  percent: u8,
  eighths: u8,
  cap: SmallCap,
  room: u8?,
) with scenarios {
  plan = each("least-waste", "most-cover")
  min_group = 1 + i128(rows.sum(row => row.1) - 1) * (eighths % 9) / 8
  var limits = "--header {header} --ceiling {percent}% --min-group {min_group} --max-steps {cap}"
  largest = rows.map(row => row.0).max() else panic("there's a row")
  if room is some(bytes) and FileSize.of(largest + header + bytes) is some(limit) {
    limits += " --upload-limit {limit}"
  }

  with_tool(() => {
    write_file("drawn.csv", tally_csv(rows))
    planned = run_command("drawn.csv {limits} --show {plan}")
    exported = run_command("drawn.csv {limits} --export {plan}")
    expect exported.exit_code == planned.exit_code
    if exported.exit_code != 0 { return }

    checked = run_command("drawn.csv {limits} --steps - --show given", input: exported.stdout)
    expect checked.exit_code == 0 and exported.stdout.lines().size <= 1 + cap
    expect checked.stdout.starts_with(planned.stdout.cut_text("Tally:").0.replace(plan, "given"))
    expect figures_of("given", checked.stdout) == (figures_of(plan, planned.stdout) else "missing")
  })
}
