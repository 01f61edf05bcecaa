// --by-release, which prints the same updates with the earliest release first.
import server/scenarios { CommandResult, run_command }
import ../main { refused, with_tool }

test "lists one sensor in order of release" with scenarios {
  output = """
    hood 0 2
    hood 8 10
    hood 16 18
    hood 24 26

    """

  with_tool(() => {
    expect run_command("--ticks 26 --by-release", input: "hood 10 2\n")
      == CommandResult { stdout: output }
  })
}

test "an update has its true finish, however deeply it's preempted" with scenarios {
  output = """
    hood 0 1
    duct 1 4
    room 4 18
    duct 7 11
    hood 8 9
    duct 13 16
    hood 16 17
    duct 20 23
    hood 24 25
    duct 27 30
    hood 32 33

    """

  with_tool(() => {
    expect run_command("--ticks 36 --by-release", input: "hood 9 1\nduct 10 3\nroom 36 6\n")
      == CommandResult { stdout: output }
  })
}

test "lists a run of fixed periods in order of release" with scenarios {
  output = """
    hood 0 2
    duct 2 8
    hood 5 7
    room 8 19
    hood 10 12
    duct 12 18
    hood 15 17
    hood 20 22
    duct 22 28
    hood 25 27
    hood 30 32
    hood 35 37

    """

  with_tool(() => {
    expect run_command(
      "--ticks 39 --window 0 --by-release --list",
      input: "hood 7 2\nduct 18 4\nroom 32 3\n",
    ) == CommandResult { stdout: output }
  })
}

test "lists fixed periods that deferring can't match, from a file with page breaks" with scenarios {
  output = """
    hood 0 1
    duct 1 3
    hood 3 4
    room 4 9
    hood 6 7
    hood 9 10
    duct 10 12
    hood 12 13
    room 13 18
    hood 15 16
    hood 18 19
    duct 19 21
    hood 21 22
    room 22 27
    hood 24 25
    hood 27 28
    duct 28 30
    hood 30 31
    hood 33 34

    """

  input = "# page 1\u{c}\nhood 4 1\n#spare 10 2\nduct 15 2\n\u{c}# page 2\nroom 16 4\n"
  with_tool(() => {
    expect run_command("--ticks 36 --by-release", input: input) == CommandResult { stdout: output }
  })
}

test "lists a round in order of release, under its length" with scenarios {
  output = """
    # repeats every 24 ticks
    hood 0 2
    duct 2 5
    room 5 8
    hood 9 11
    duct 12 15
    room 16 21
    hood 18 20
    duct 21 24

    """

  with_tool(() => {
    expect run_command(
      "--repeat --ticks 24 --by-release",
      input: "hood 11 2\nduct 13 3\nroom 18 3\n",
    ) == CommandResult { stdout: output }
  })
}

test "lists a round of fixed periods in order of release" with scenarios {
  output = """
    # repeats every 16 ticks
    hood 0 3
    duct 3 6
    room 6 16
    hood 8 11
    duct 11 14

    """

  with_tool(() => {
    expect run_command(
      "--repeat --ticks 30 --window 0 --list --by-release",
      input: "hood 11 3\nduct 14 3\nroom 30 4\n",
    ) == CommandResult { stdout: output }
  })
}

test "releases are in order when their ticks are many" with scenarios {
  input = """
    hood 110000000000000000 20000000000000000
    duct 130000000000000000 30000000000000000
    room 180000000000000000 30000000000000000

    """

  output = """
    # repeats every 240000000000000000 ticks
    hood 0 20000000000000000
    duct 20000000000000000 50000000000000000
    room 50000000000000000 80000000000000000
    hood 90000000000000000 110000000000000000
    duct 120000000000000000 150000000000000000
    room 160000000000000000 210000000000000000
    hood 180000000000000000 200000000000000000
    duct 210000000000000000 240000000000000000

    """

  with_tool(() => {
    expect run_command("--repeat --ticks 240000000000000000 --by-release", input: input)
      == CommandResult { stdout: output }
  })
}

test "--list makes no difference to --by-release" with scenarios {
  with_tool(() => {
    expect run_command("lab --ticks 20 {each("--list --by-release", "--by-release --list")}")
      == run_command("lab --ticks 20 --by-release")
  })
}

test "with no schedule or bad input, --by-release does as --list does" with scenarios {
  input = "hood 11 3\nduct 13 3\nroom 19 3\n"
  with_tool(() => {
    result = run_command("--repeat --ticks 24 --by-release", input: input)
    expect result.exit_code == 1 and result.stdout == "" and result.stderr.contains("room")
    expect result == run_command("--repeat --ticks 24 --list", input: input)
    expect run_command("--by-release", input: "") == refused("there are no sensors")
  })
}
