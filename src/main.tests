// These tests run the real main on a simulated machine.
import server/scenarios { CommandResult, run_command, start_command }

fn with_tool(scene: fn()) {
  files = [("lab", "# name lifetime cost\nhood 5 1\nduct 10 2\nroom 20 2\n")]
  scenarios.run(main, autostart: false, files: files.map(x => (x.0, x.1.bytes)), scene)
}

fn refused(message: Str) -> CommandResult {
  CommandResult { exit_code: 2, stderr: "refresh: {message}\n" }
}

test "reads a file or standard input" with scenarios {
  with_tool(() => {
    expect run_command("lab") == CommandResult { stdout: "hood\nduct\nroom\n" }
    expect run_command("", input: "a 9 1") == CommandResult { stdout: "a\n" }
    expect run_command("-", input: "a 9 1") == CommandResult { stdout: "a\n" }
  })
}

test "bad input exits with 2" with scenarios {
  with_tool(() => {
    expect run_command("x") == refused("\"x\": no such file or folder")
    expect run_command("", input: "") == refused("there are no sensors")
    expect run_command("", input: "a 9 1\nb 9")
      == refused("line 2: expected a name, a lifetime and a cost")
  })
}

test "a reader that goes away ends the tool with 141" with scenarios {
  with_tool(() => {
    process = start_command("lab")
    process.close_output()
    expect process.wait_for_exit(1m) == 141
  })
}
