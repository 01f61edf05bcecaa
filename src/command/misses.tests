// What's reported when an update has no release.
import server/scenarios { CommandResult, run_command }
import ../main { with_tool }

test "names the sensor with no release, and the updates in its way" with scenarios {
  report = """
    No valid schedule was found.

    Deferring finds no release for room.
    Its next update needs 3 ticks between 11 and 16, and can have only 1.

    competing sensor  updates  first released  ticks taken
    hood                    2              12            2
    duct                    1              13            2

    Fixed periods find no release for room.

    """

  with_tool(() => {
    expect run_command("", input: "hood 4 1\nduct 8 2\nroom 12 3")
      == CommandResult { exit_code: 1, stdout: report }
  })
}

test "a sensor that can't keep up with itself has no competitors" with scenarios {
  with_tool(() => {
    expect run_command("", input: "a 3 2").stdout.contains(
      "Its next update needs 2 ticks between 2 and 3, and can have only 1.\n"
        + "No other update is in its way.\n"
    )
  })
}

test "a first update's miss names every sensor that took its ticks" with scenarios {
  output = """
    No valid schedule was found.

    Deferring finds no release for stack.
    Its first update needs 8 ticks between 0 and 141, and can have only 7.

    competing sensor  updates  first released  ticks taken
    hood                    8               0           15
    duct                    7               2           21
    room                    9               5           54
    damper                  7              11           35
    filter                  2              16            9

    Fixed periods find no release for stack.

    """

  input = "damper 30 5\nduct 23 3\nroom 24 6\nhood 22 2\nfilter 138 8\nstack 141 8\n"
  with_tool(() => {
    expect run_command("--ticks 1000 --window 20", input: input)
      == CommandResult { exit_code: 1, stdout: output }
  })
}

test "a cost above its lifetime is a first update's miss" with scenarios {
  output = """
    No valid schedule was found.

    Deferring finds no release for hood.
    Its first update needs 4 ticks between 0 and 3, and can have only 3.
    No other update is in its way.

    Fixed periods find no release for hood.

    """

  input = "hood 3 4\nduct 20 2\n"
  with_tool(() => {
    expect run_command("", input: input) == CommandResult { exit_code: 1, stdout: output }
  })
}

test "a last update's miss says how long its sample has to last" with scenarios {
  output = """
    No valid schedule was found.

    Deferring finds no release for room.
    Its last update needs 3 ticks between 17 and 24, and can have only 2.
    That sample has to last until tick 12 of the next round.

    competing sensor  updates  first released  ticks taken
    hood                    1              16            2
    duct                    1              21            3

    Fixed periods find no release for room.

    """

  with_tool(() => {
    expect run_command("--repeat --ticks 24", input: "hood 11 3\nduct 13 3\nroom 19 3\n")
      == CommandResult { exit_code: 1, stdout: output }
  })
}
