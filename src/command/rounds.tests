// The report with --repeat, and which method's round is chosen.
import server/scenarios { CommandResult, run_command }
import ../main { with_tool }

test "reports a deferred round" with scenarios {
  output = """
    Valid for ever, with deferred updates that repeat every 24 ticks.

    sensor  lifetime  cost  updates  greatest age
    hood           9     1        3             9
    duct          14     1        2            14
    room          15     2        2            15

    Every reading has its first sample by tick 4.
    Left for other work: 15 ticks in 24 (62.50%).

    Deferring leaves 15 ticks in 24 (62.50%).
    Fixed periods leave 7 ticks in 12 (58.33%).

    """

  with_tool(() => {
    expect run_command("--repeat --ticks 24", input: "hood 9 1\nduct 14 1\nroom 15 2\n")
      == CommandResult { stdout: output }
  })
}

test "fixed periods win with a greater share of a shorter round" with scenarios {
  output = """
    Valid for ever, with fixed periods that repeat every 16 ticks.

    sensor  lifetime  cost  updates  greatest age  offset  period
    hood           7     2        4             6       0       4
    duct          10     2        2            10       2       8
    room          22     2        1            18       6      16

    Every reading has its first sample by tick 8.
    Left for other work: 2 ticks in 16 (12.50%).

    Deferring leaves 2 ticks in 24 (8.33%).
    Fixed periods leave 2 ticks in 16 (12.50%).

    """

  with_tool(() => {
    expect run_command("--repeat --ticks 24", input: "hood 7 2\nduct 10 2\nroom 22 2\n")
      == CommandResult { stdout: output }
  })
}

test "a tie between two rounds goes to deferring" with scenarios {
  output = """
    Valid for ever, with deferred updates that repeat every 16 ticks.

    sensor  lifetime  cost  updates  greatest age
    hood          10     2        2            10

    Every reading has its first sample by tick 2.
    Left for other work: 12 ticks in 16 (75.00%).

    Deferring leaves 12 ticks in 16 (75.00%).
    Fixed periods leave 6 ticks in 8 (75.00%).

    """

  with_tool(() => {
    expect run_command("--repeat --ticks 16", input: "hood 10 2\n")
      == CommandResult { stdout: output }
  })
}

test "rounds are compared exactly when their ticks are many" with scenarios {
  input = """
    hood 110000000000000000 20000000000000000
    duct 130000000000000000 30000000000000000
    room 180000000000000000 30000000000000000
    """

  output = """
    Valid for ever, with deferred updates that repeat every 240000000000000000 ticks.

    sensor            lifetime               cost  updates        greatest age
    hood    110000000000000000  20000000000000000        3  110000000000000000
    duct    130000000000000000  30000000000000000        3  130000000000000000
    room    180000000000000000  30000000000000000        2  160000000000000000

    Every reading has its first sample by tick 80000000000000000.
    Left for other work: 30000000000000000 ticks in 240000000000000000 (12.50%).

    Deferring leaves 30000000000000000 ticks in 240000000000000000 (12.50%).
    Fixed periods leave 10000000000000000 ticks in 90000000000000000 (11.11%).

    """

  with_tool(() => {
    expect run_command("--repeat --ticks 240000000000000000", input: input)
      == CommandResult { stdout: output }
  })
}

test "a round of one tick is \"1 tick\"" with scenarios {
  with_tool(() => {
    expect run_command("--repeat --window 0 --list", input: "a 2 1")
      == CommandResult { stdout: "# repeats every 1 tick\na 0 1\n" }
    expect run_command("--repeat --window 0", input: "a 2 1").stdout
      .starts_with("Valid for ever, with fixed periods that repeat every 1 tick.\n")
    expect run_command("--repeat", input: "a 3 1").stdout
      .ends_with("Fixed periods leave 1 tick in 2 (50.00%).\n")
  })
}
