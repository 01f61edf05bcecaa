// --list, which prints the updates as they finish.
import server/scenarios { CommandResult, run_command }
import ../main { with_tool }

test "lists the chosen schedule's updates as they finish" with scenarios {
  with_tool(() => {
    expect run_command("lab --list --ticks 20") == CommandResult {
      stdout: "hood 0 1\nduct 1 3\nhood 4 5\nroom 3 6\nhood 8 9\nduct 9 11\n"
        + "hood 12 13\nhood 16 17\nduct 17 19\n",
    }

    // Deferring would release duct at 1 and 10.
    expect run_command("--list --ticks 11 --window 0", input: "hood 5 1\nduct 10 1")
      == CommandResult { stdout: "hood 0 1\nduct 1 2\nhood 4 5\nhood 8 9\nduct 9 10\n" }
  })
}

test "lists sensors that tie by cost and then as given, whatever their line ends" with scenarios {
  output = """
    hood 0 1
    costly 1 4
    z 4 5
    hood 5 6
    a 6 7
    hood 10 11
    costly 9 13
    z 14 15
    hood 15 16
    a 16 17
    costly 17 20
    hood 20 21

    """

  input = "\u{feff}# ties\r\nz 12 1\ra\t12 1 # as listed\r\n\r\ncostly 12 3\nhood 6 1"
  with_tool(() => {
    expect run_command("- --ticks 24 --list", input: input) == CommandResult { stdout: output }
  })
}

test "lists one round, under its length" with scenarios {
  output = """
    # repeats every 24 ticks
    hood 0 2
    duct 2 5
    room 5 8
    hood 9 11
    duct 12 15
    hood 18 20
    room 16 21
    duct 21 24

    """

  with_tool(() => {
    expect run_command("--repeat --ticks 24 --list", input: "hood 11 2\nduct 13 3\nroom 18 3\n")
      == CommandResult { stdout: output }
  })
}

test "a round of fixed periods is the longest period, with every release" with scenarios {
  output = """
    # repeats every 16 ticks
    hood 0 3
    duct 3 6
    hood 8 11
    duct 11 14
    room 6 16

    """

  with_tool(() => {
    expect run_command(
      "--repeat --ticks 30 --window 0 --list",
      input: "hood 11 3\nduct 14 3\nroom 30 4\n",
    ) == CommandResult { stdout: output }
  })
}

test "with no schedule to list, the report goes to standard error" with scenarios {
  with_tool(() => {
    expect run_command("--list", input: "a 3 2")
      == CommandResult { exit_code: 1, stderr: run_command("", input: "a 3 2").stdout }
  })
}

test "with no round to list, not even its heading is printed" with scenarios {
  report = """
    No valid schedule was found.

    Deferring finds no release for a.
    Its last update needs 2 ticks between 2 and 3, and can have only 1.
    That sample has to last until tick 2 of the next round.
    No other update is in its way.

    Fixed periods find no release for a.

    """

  with_tool(() => {
    expect run_command("--repeat --ticks 3 --list", input: "a 3 2")
      == CommandResult { exit_code: 1, stderr: report }
  })
}
