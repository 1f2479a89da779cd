// These tests run the real main on a simulated machine.
import server/scenarios { CommandResult, run_command, write_file }

const sizes = "size,count\n90,3\n100,2\n120,4\n130,1\n200,2\n250,3\n"

fn with_tool(scene: fn()) {
  scenarios.run(main, autostart: false, files: [("sizes.csv", sizes)], scene)
}

fn refusal(message: Str) -> CommandResult {
  CommandResult { exit_code: 2, stderr: "padplan: {message}\n" }
}

test "reads a file or standard input" with scenarios {
  with_tool(() => {
    expect run_command("sizes.csv") == CommandResult { stdout: "Tally: 15 files, 2230 bytes\n" }
    expect run_command("-", input: sizes) == run_command("sizes.csv")
  })
}

test "says what's wrong with a tally" with scenarios {
  with_tool(() => {
    write_file("photo.jpg", [0xff, 0xd8])
    expect run_command("photo.jpg") == refusal("the tally isn't UTF-8 text")
    expect run_command("gone.csv") == refusal(`"gone.csv": no such file or folder`)
    expect run_command("-", input: "size,count\n") == refusal("the tally has no files")
  })
}
