// These tests run the real main on a simulated machine.
import server/scenarios { CommandResult, run_command, start_command, write_file }

fn with_tool(scene: fn()) {
  files = [("lab", "# name lifetime cost\nhood 5 1\nduct 10 2\nroom 20 2\n")]
  scenarios.run(main, autostart: false, files: files.map(x => (x.0, x.1.bytes)), scene)
}

fn refused(message: Str) -> CommandResult {
  CommandResult { exit_code: 2, stderr: "refresh: {message}\n" }
}

test "reports each reading's greatest age and the time left" with scenarios {
  report = """
    Valid for 30 ticks, with deferred updates.

    sensor  lifetime  cost  updates  greatest age
    hood           5     1        8             5
    duct          10     2        4            10
    room          20     2        2            20

    Every reading has its first sample by tick 6.
    Left for other work: 10 ticks (33.33%).

    Deferring leaves 10 ticks (33.33%), and holds at most 14 bookings at once.
    Fixed periods leave 10 ticks (33.33%).

    """

  with_tool(() => {
    expect run_command("lab --ticks 30") == CommandResult { stdout: report }
    expect run_command(each("--ticks 30", "- --ticks 30"), input: "room 20 2\nhood 5 1\nduct 10 2")
      == CommandResult { stdout: report }
  })
}

test "runs for a hundred lifetimes, unless that would take too long" with scenarios {
  with_tool(() => {
    expect run_command("lab").stdout.starts_with("Valid for 2000 ticks")
    expect run_command("", input: each("a 10 1\nb 1000000000 1", "a 1000000000000000000 1"))
      == refused("100 of the longest lifetime is too long a run; choose one with --ticks")
  })
}

test "a run must be long enough to try every sensor" with scenarios {
  with_tool(() => {
    expect run_command("lab --ticks 19") == refused("--ticks is below the longest lifetime, 20")
    expect run_command("lab --ticks 20").exit_code == 0
  })
}

test "names the sensor with no release, and the updates in its way" with scenarios {
  report = """
    No valid schedule was found.

    Deferring finds no release for room.
    Its next update needs 3 ticks between 11 and 16, and can have only 1.

    competing sensor  updates  first released  ticks taken
    hood                    2              12            2
    duct                    1              13            2

    Fixed periods find no release for room.

    """

  with_tool(() => {
    expect run_command("", input: "hood 4 1\nduct 8 2\nroom 12 3")
      == CommandResult { exit_code: 1, stdout: report }
  })
}

test "a sensor that can't keep up with itself has no competitors" with scenarios {
  with_tool(() => {
    expect run_command("", input: "a 3 2").stdout.contains(
      "Its next update needs 2 ticks between 2 and 3, and can have only 1.\n"
        + "No other update is in its way.\n"
    )
  })
}

test "falls back to fixed periods when deferring finds no release" with scenarios {
  with_tool(() => {
    result = run_command("", input: "hood 11 3\nduct 14 3\nroom 30 4")
    expect result.exit_code == 0
    expect result.stdout.starts_with("""
      Valid for 3000 ticks, with fixed periods.

      sensor  lifetime  cost  updates  greatest age  offset  period
      hood          11     3      375            11       0       8
      duct          14     3      374            13       3       8
      room          30     4      187            26       6      16

      Every reading has its first sample by tick 16.
      Left for other work: 5 ticks (0.16%).

      Deferring finds no release for room.
      """)
  })
}

test "falls back to fixed periods when the window is too short" with scenarios {
  with_tool(() => {
    result = run_command("lab --window 0")
    expect result.exit_code == 0 and result.stdout.contains("with fixed periods")
    expect result.stdout.contains("Deferring outgrows the window of 0 bookings.\n")
  })
}

test "still names the competitors when the window is too short to find them" with scenarios {
  report = """
    No valid schedule was found.

    Deferring outgrows the window of 1 booking.
    Fixed periods find no release for room.

    competing sensor  cost  offset  period
    hood                 1       0       3
    duct                 2       1       6

    """

  with_tool(() => {
    expect run_command("--window 1", input: "hood 4 1\nduct 8 2\nroom 12 3")
      == CommandResult { exit_code: 1, stdout: report }
  })
}

test "a slow sensor doesn't hide a miss behind a full window" with scenarios {
  with_tool(() => {
    urgent = "hood 4 1\nduct 8 2\nroom 12 3\n"
    expect run_command("--window 100", input: urgent + "log 10000 500")
      == run_command("--window 100", input: urgent)
  })
}

test "a larger window doesn't lose a schedule that a smaller one found" with scenarios {
  with_tool(() => {
    result = run_command("--window {each(8, 9)}", input: "a 8 2\nb 9 2\nc 13 2\nd 13 1")
    expect result.stdout.starts_with("Valid for 1300 ticks, with deferred updates.")
  })
}

test "lists the chosen schedule's updates as they finish" with scenarios {
  with_tool(() => {
    expect run_command("lab --list --ticks 20") == CommandResult {
      stdout: "hood 0 1\nduct 1 3\nhood 4 5\nroom 3 6\nhood 8 9\nduct 9 11\n"
        + "hood 12 13\nhood 16 17\nduct 17 19\n",
    }

    // Deferring would release duct at 1 and 10.
    expect run_command("--list --ticks 11 --window 0", input: "hood 5 1\nduct 10 1")
      == CommandResult { stdout: "hood 0 1\nduct 1 2\nhood 4 5\nhood 8 9\nduct 9 10\n" }
  })
}

test "with no schedule to list, the report goes to standard error" with scenarios {
  with_tool(() => {
    expect run_command("--list", input: "a 3 2")
      == CommandResult { exit_code: 1, stderr: run_command("", input: "a 3 2").stdout }
  })
}

test "bad input exits with 2" with scenarios {
  with_tool(() => {
    expect run_command("x") == refused("\"x\": no such file or folder")
    expect run_command(each("lab --ticks 0", "lab --window -1")).exit_code == 2
    expect run_command("", input: "") == refused("there are no sensors")
    expect run_command("", input: "a 9 1\nb 9")
      == refused("line 2: expected a name, a lifetime and a cost")
  })
}

test "a reader that goes away ends the tool with 141" with scenarios {
  with_tool(() => {
    process = start_command("lab")
    process.close_output()
    expect process.wait_for_exit(1m) == 141
  })
}

test "lists one round, under its length" with scenarios {
  output = """
    # repeats every 24 ticks
    hood 0 2
    duct 2 5
    room 5 8
    hood 9 11
    duct 12 15
    hood 18 20
    room 16 21
    duct 21 24

    """

  with_tool(() => {
    expect run_command("--repeat --ticks 24 --list", input: "hood 11 2\nduct 13 3\nroom 18 3\n")
      == CommandResult { stdout: output }
  })
}

test "reports a deferred round" with scenarios {
  output = """
    Valid for ever, with deferred updates that repeat every 24 ticks.

    sensor  lifetime  cost  updates  greatest age
    hood           9     1        3             9
    duct          14     1        2            14
    room          15     2        2            15

    Every reading has its first sample by tick 4.
    Left for other work: 15 ticks in 24 (62.50%).

    Deferring leaves 15 ticks in 24 (62.50%).
    Fixed periods leave 7 ticks in 12 (58.33%).

    """

  with_tool(() => {
    expect run_command("--repeat --ticks 24", input: "hood 9 1\nduct 14 1\nroom 15 2\n")
      == CommandResult { stdout: output }
  })
}

test "fixed periods win with a greater share of a shorter round" with scenarios {
  output = """
    Valid for ever, with fixed periods that repeat every 16 ticks.

    sensor  lifetime  cost  updates  greatest age  offset  period
    hood           7     2        4             6       0       4
    duct          10     2        2            10       2       8
    room          22     2        1            18       6      16

    Every reading has its first sample by tick 8.
    Left for other work: 2 ticks in 16 (12.50%).

    Deferring leaves 2 ticks in 24 (8.33%).
    Fixed periods leave 2 ticks in 16 (12.50%).

    """

  with_tool(() => {
    expect run_command("--repeat --ticks 24", input: "hood 7 2\nduct 10 2\nroom 22 2\n")
      == CommandResult { stdout: output }
  })
}

test "a round of fixed periods is the longest period, with every release" with scenarios {
  output = """
    # repeats every 16 ticks
    hood 0 3
    duct 3 6
    hood 8 11
    duct 11 14
    room 6 16

    """

  with_tool(() => {
    expect run_command(
      "--repeat --ticks 30 --window 0 --list",
      input: "hood 11 3\nduct 14 3\nroom 30 4\n",
    ) == CommandResult { stdout: output }
  })
}

test "a last update's miss says how long its sample has to last" with scenarios {
  output = """
    No valid schedule was found.

    Deferring finds no release for room.
    Its last update needs 3 ticks between 17 and 24, and can have only 2.
    That sample has to last until tick 12 of the next round.

    competing sensor  updates  first released  ticks taken
    hood                    1              16            2
    duct                    1              21            3

    Fixed periods find no release for room.

    """

  with_tool(() => {
    expect run_command("--repeat --ticks 24", input: "hood 11 3\nduct 13 3\nroom 19 3\n")
      == CommandResult { exit_code: 1, stdout: output }
  })
}

test "falls back to fixed periods when a last update misses" with scenarios {
  output = """
    Valid for ever, with fixed periods that repeat every 6 ticks.

    sensor  lifetime  cost  updates  greatest age  offset  period
    hood           5     1        2             4       0       3
    duct           8     2        1             8       1       6
    room          10     2        1             8       4       6

    Every reading has its first sample by tick 6.
    Left for other work: 0 ticks in 6 (0.00%).

    Deferring finds no release for room.
    Its last update needs 2 ticks between 20 and 24, and can have only 1.
    That sample has to last until tick 6 of the next round.

    competing sensor  updates  first released  ticks taken
    hood                    1              20            1
    duct                    1              22            2

    Fixed periods leave 0 ticks in 6 (0.00%).

    """

  with_tool(() => {
    expect run_command("--repeat --ticks 24", input: "hood 5 1\nduct 8 2\nroom 10 2\n")
      == CommandResult { stdout: output }
  })
}

test "a tie between two rounds goes to deferring" with scenarios {
  output = """
    Valid for ever, with deferred updates that repeat every 16 ticks.

    sensor  lifetime  cost  updates  greatest age
    hood          10     2        2            10

    Every reading has its first sample by tick 2.
    Left for other work: 12 ticks in 16 (75.00%).

    Deferring leaves 12 ticks in 16 (75.00%).
    Fixed periods leave 6 ticks in 8 (75.00%).

    """

  with_tool(() => {
    expect run_command("--repeat --ticks 16", input: "hood 10 2\n")
      == CommandResult { stdout: output }
  })
}

test "rounds are compared exactly when their ticks are many" with scenarios {
  input = """
    hood 110000000000000000 20000000000000000
    duct 130000000000000000 30000000000000000
    room 180000000000000000 30000000000000000
    """

  output = """
    Valid for ever, with deferred updates that repeat every 240000000000000000 ticks.

    sensor            lifetime               cost  updates        greatest age
    hood    110000000000000000  20000000000000000        3  110000000000000000
    duct    130000000000000000  30000000000000000        3  130000000000000000
    room    180000000000000000  30000000000000000        2  160000000000000000

    Every reading has its first sample by tick 80000000000000000.
    Left for other work: 30000000000000000 ticks in 240000000000000000 (12.50%).

    Deferring leaves 30000000000000000 ticks in 240000000000000000 (12.50%).
    Fixed periods leave 10000000000000000 ticks in 90000000000000000 (11.11%).

    """

  with_tool(() => {
    expect run_command("--repeat --ticks 240000000000000000", input: input)
      == CommandResult { stdout: output }
  })
}

test "a round of one tick is \"1 tick\"" with scenarios {
  with_tool(() => {
    expect run_command("--repeat --window 0 --list", input: "a 2 1")
      == CommandResult { stdout: "# repeats every 1 tick\na 0 1\n" }
    expect run_command("--repeat --window 0", input: "a 2 1").stdout
      .starts_with("Valid for ever, with fixed periods that repeat every 1 tick.\n")
    expect run_command("--repeat", input: "a 3 1").stdout
      .ends_with("Fixed periods leave 1 tick in 2 (50.00%).\n")
  })
}

test "a round has the default and the limits of a run" with scenarios {
  with_tool(() => {
    expect run_command("--repeat", input: "a 5 1").stdout.contains("repeat every 500 ticks.")
    expect run_command("lab --repeat --window 0 --ticks 19")
      == refused("--ticks is below the longest lifetime, 20")
  })
}

test "with no round to list, not even its heading is printed" with scenarios {
  report = """
    No valid schedule was found.

    Deferring finds no release for a.
    Its last update needs 2 ticks between 2 and 3, and can have only 1.
    That sample has to last until tick 2 of the next round.
    No other update is in its way.

    Fixed periods find no release for a.

    """

  with_tool(() => {
    expect run_command("--repeat --ticks 3 --list", input: "a 3 2")
      == CommandResult { exit_code: 1, stderr: report }
  })
}

test "lists a round in order of release, under its length" with scenarios {
  output = """
    # repeats every 24 ticks
    hood 0 2
    duct 2 5
    room 5 8
    hood 9 11
    duct 12 15
    room 16 21
    hood 18 20
    duct 21 24

    """

  with_tool(() => {
    expect run_command(
      "--repeat --ticks 24 --by-release",
      input: "hood 11 2\nduct 13 3\nroom 18 3\n",
    ) == CommandResult { stdout: output }
  })
}

test "lists a round of fixed periods in order of release" with scenarios {
  output = """
    # repeats every 16 ticks
    hood 0 3
    duct 3 6
    room 6 16
    hood 8 11
    duct 11 14

    """

  with_tool(() => {
    expect run_command(
      "--repeat --ticks 30 --window 0 --list --by-release",
      input: "hood 11 3\nduct 14 3\nroom 30 4\n",
    ) == CommandResult { stdout: output }
  })
}

test "an update has its true finish, however deeply it's preempted" with scenarios {
  output = """
    hood 0 1
    duct 1 4
    room 4 18
    duct 7 11
    hood 8 9
    duct 13 16
    hood 16 17
    duct 20 23
    hood 24 25
    duct 27 30
    hood 32 33

    """

  with_tool(() => {
    expect run_command("--ticks 36 --by-release", input: "hood 9 1\nduct 10 3\nroom 36 6\n")
      == CommandResult { stdout: output }
  })
}

test "lists a run of fixed periods in order of release" with scenarios {
  output = """
    hood 0 2
    duct 2 8
    hood 5 7
    room 8 19
    hood 10 12
    duct 12 18
    hood 15 17
    hood 20 22
    duct 22 28
    hood 25 27
    hood 30 32
    hood 35 37

    """

  with_tool(() => {
    expect run_command(
      "--ticks 39 --window 0 --by-release --list",
      input: "hood 7 2\nduct 18 4\nroom 32 3\n",
    ) == CommandResult { stdout: output }
  })
}

test "lists one sensor in order of release" with scenarios {
  output = """
    hood 0 2
    hood 8 10
    hood 16 18
    hood 24 26

    """

  with_tool(() => {
    expect run_command("--ticks 26 --by-release", input: "hood 10 2\n")
      == CommandResult { stdout: output }
  })
}

test "releases are in order when their ticks are many" with scenarios {
  input = """
    hood 110000000000000000 20000000000000000
    duct 130000000000000000 30000000000000000
    room 180000000000000000 30000000000000000

    """

  output = """
    # repeats every 240000000000000000 ticks
    hood 0 20000000000000000
    duct 20000000000000000 50000000000000000
    room 50000000000000000 80000000000000000
    hood 90000000000000000 110000000000000000
    duct 120000000000000000 150000000000000000
    room 160000000000000000 210000000000000000
    hood 180000000000000000 200000000000000000
    duct 210000000000000000 240000000000000000

    """

  with_tool(() => {
    expect run_command("--repeat --ticks 240000000000000000 --by-release", input: input)
      == CommandResult { stdout: output }
  })
}

test "--list makes no difference to --by-release" with scenarios {
  with_tool(() => {
    expect run_command("lab --ticks 20 {each("--list --by-release", "--by-release --list")}")
      == run_command("lab --ticks 20 --by-release")
  })
}

test "with no schedule or bad input, --by-release does as --list does" with scenarios {
  input = "hood 11 3\nduct 13 3\nroom 19 3\n"
  with_tool(() => {
    result = run_command("--repeat --ticks 24 --by-release", input: input)
    expect result.exit_code == 1 and result.stdout == "" and result.stderr.contains("room")
    expect result == run_command("--repeat --ticks 24 --list", input: input)
    expect run_command("--by-release", input: "") == refused("there are no sensors")
  })
}

test "a sensor can't hide behind a form feed in a comment" with scenarios {
  with_tool(() => {
    expect run_command("", input: "duct 20 3\n# page\u{c}hood 10 2\n")
      == refused("line 2: the comment goes on after a form feed or a vertical tab")
  })
}

test "a sensor takes a shorter period so that a later one fits" with scenarios {
  output = """
    Valid for ever, with fixed periods that repeat every 77 ticks.

    sensor  lifetime  cost  updates  greatest age  offset  period
    hood           8     1       11             8       0       7
    duct         101    13        1            92       1      77
    room         107     9        1            87      16      77
    filter       115    28        1           110      26      77

    Every reading has its first sample by tick 59.
    Left for other work: 16 ticks in 77 (20.77%).

    Deferring finds no release for filter.
    Its next update needs 28 ticks between 733 and 790, and can have only 27.

    competing sensor  updates  first released  ticks taken
    hood                    8             735            8
    duct                    1             773           13
    room                    1             762            9

    Fixed periods leave 16 ticks in 77 (20.77%).

    """

  input = "hood 8 1\nduct 101 13\nroom 107 9\nfilter 115 28\n"
  with_tool(() => {
    expect run_command("--repeat", input: input) == CommandResult { stdout: output }
  })
}

test "lists fixed periods that deferring can't match, from a file with page breaks" with scenarios {
  output = """
    hood 0 1
    duct 1 3
    hood 3 4
    room 4 9
    hood 6 7
    hood 9 10
    duct 10 12
    hood 12 13
    room 13 18
    hood 15 16
    hood 18 19
    duct 19 21
    hood 21 22
    room 22 27
    hood 24 25
    hood 27 28
    duct 28 30
    hood 30 31
    hood 33 34

    """

  input = "# page 1\u{c}\nhood 4 1\n#spare 10 2\nduct 15 2\n\u{c}# page 2\nroom 16 4\n"
  with_tool(() => {
    expect run_command("--ticks 36 --by-release", input: input) == CommandResult { stdout: output }
  })
}

test "a shorter period in the middle leaves more free time" with scenarios {
  output = """
    Valid for ever, with fixed periods that repeat every 60 ticks.

    sensor  lifetime  cost  updates  greatest age  offset  period
    a              7     1       12             6       0       5
    b             32     6        3            27       1      20
    c            111    28        1           110       8      60

    Every reading has its first sample by tick 58.
    Left for other work: 2 ticks in 60 (3.33%).

    Deferring finds no release for c.
    Its last update needs 28 ticks between 11068 and 11100, and can have only 15.
    That sample has to last until tick 48 of the next round.

    competing sensor  updates  first released  ticks taken
    a                       5           11070            5
    b                       2           11069           12

    Fixed periods leave 2 ticks in 60 (3.33%).

    """

  input = "a 7 1\nb 32 6\nc 111 28\n"
  with_tool(() => {
    expect run_command("--repeat", input: input) == CommandResult { stdout: output }
  })
}

test "a shorter period lets a later one be longer" with scenarios {
  output = """
    Valid for ever, with fixed periods that repeat every 32 ticks.

    sensor  lifetime  cost  updates  greatest age  offset  period
    hood           5     1        8             5       0       4
    duct          25     1        2            17       1      16
    room          44     6        1            40       2      32

    Every reading has its first sample by tick 10.
    Left for other work: 16 ticks in 32 (50.00%).

    Deferring outgrows the window of 0 bookings.
    Fixed periods leave 16 ticks in 32 (50.00%).

    """

  input = "hood 5 1\nduct 25 1\nroom 44 6\n"
  with_tool(() => {
    expect run_command("--repeat --window 0", input: input) == CommandResult { stdout: output }
  })
}

test "if no periods fit, the longest that place the most sensors are reported" with scenarios {
  output = """
    No valid schedule was found.

    Deferring outgrows the window of 0 bookings.
    Fixed periods find no release for filter.

    competing sensor  cost  offset  period
    hood                 1       0       4
    duct                 2       1      12
    room                 4       3      12

    """

  input = "hood 5 1\nduct 18 2\nroom 19 4\nfilter 21 5\n"
  with_tool(() => {
    expect run_command("--repeat --window 0", input: input)
      == CommandResult { exit_code: 1, stdout: output }
  })
}

fn with_slow_sensors(count: Size, lifetime: Int, spacing: Int, cost: Int) -> Text {
  slow = List.filled_by(count, i => "s{i} {lifetime + spacing * i} {cost}\n")
  "hood 9 1\nduct 52 12\nroom 90 19\n" + slow.join("")
}

test "slow sensors that fall due far apart fit in a short window" with scenarios {
  input = with_slow_sensors(60, 50_000, 797, 60)
  with_tool(() => {
    result = run_command("--repeat --ticks 120000 --window 2000", input: input)
    expect result.stdout.contains("Deferring leaves 19924 ticks in 120000 (16.60%).")
    expect result == run_command("--repeat --ticks 120000 --window 1000000", input: input)
  })
}

test "hundreds of them fit in the default window" with scenarios {
  with_tool(() => {
    input = with_slow_sensors(300, 1_000_000, 7919, 500)
    expect run_command("--repeat --ticks 5000000", input: input).stdout.ends_with("""
      Every reading has its first sample by tick 644775.
      Left for other work: 709178 ticks in 5000000 (14.18%).

      Deferring leaves 709178 ticks in 5000000 (14.18%).
      Fixed periods find no release for room.

      """)
  })
}

test "reports a file's sensors in order of urgency" with scenarios {
  output = """
    Valid for 40 ticks, with deferred updates.

    sensor  lifetime  cost  updates  greatest age
    hood           7     1        7             7
    duct          12     2        4            12
    room          25     3        2            25

    Every reading has its first sample by tick 6.
    Left for other work: 19 ticks (47.50%).

    Deferring leaves 19 ticks (47.50%), and holds at most 13 bookings at once.
    Fixed periods leave 18 ticks (45.00%).

    """

  with_tool(() => {
    write_file("unsorted", "room 25 3\nhood 7 1\nduct 12 2\n")
    expect run_command("unsorted --ticks 40") == CommandResult { stdout: output }
  })
}

test "lists sensors that tie by cost and then as given, whatever their line ends" with scenarios {
  output = """
    hood 0 1
    costly 1 4
    z 4 5
    hood 5 6
    a 6 7
    hood 10 11
    costly 9 13
    z 14 15
    hood 15 16
    a 16 17
    costly 17 20
    hood 20 21

    """

  input = "\u{feff}# ties\r\nz 12 1\ra\t12 1 # as listed\r\n\r\ncostly 12 3\nhood 6 1"
  with_tool(() => {
    expect run_command("- --ticks 24 --list", input: input) == CommandResult { stdout: output }
  })
}

test "long lifetimes get fixed periods that are below their longest" with scenarios {
  output = """
    Valid for 1000100 ticks, with fixed periods.

    sensor  lifetime  cost  updates  greatest age  offset  period
    fast         100     5    10528           100       0      95
    b          10000     1      103          9786       5    9785
    c          10001   200      103          9995       6    9785

    Every reading has its first sample by tick 216.
    Left for other work: 926757 ticks (92.66%).

    Deferring outgrows the window of 0 bookings.
    Fixed periods leave 926757 ticks (92.66%).

    """

  input = "fast 100 5\nb 10000 1\nc 10001 200\n"
  with_tool(() => {
    expect run_command("--window 0", input: input) == CommandResult { stdout: output }
  })
}

test "a first update's miss names every sensor that took its ticks" with scenarios {
  output = """
    No valid schedule was found.

    Deferring finds no release for stack.
    Its first update needs 8 ticks between 0 and 141, and can have only 7.

    competing sensor  updates  first released  ticks taken
    hood                    8               0           15
    duct                    7               2           21
    room                    9               5           54
    damper                  7              11           35
    filter                  2              16            9

    Fixed periods find no release for stack.

    """

  input = "damper 30 5\nduct 23 3\nroom 24 6\nhood 22 2\nfilter 138 8\nstack 141 8\n"
  with_tool(() => {
    expect run_command("--ticks 1000 --window 20", input: input)
      == CommandResult { exit_code: 1, stdout: output }
  })
}

test "a cost above its lifetime is a first update's miss" with scenarios {
  output = """
    No valid schedule was found.

    Deferring finds no release for hood.
    Its first update needs 4 ticks between 0 and 3, and can have only 3.
    No other update is in its way.

    Fixed periods find no release for hood.

    """

  input = "hood 3 4\nduct 20 2\n"
  with_tool(() => {
    expect run_command("", input: input) == CommandResult { exit_code: 1, stdout: output }
  })
}

test "a run that's too short for a sensor isn't listed" with scenarios {
  with_tool(() => {
    expect run_command("--ticks 19 --list", input: "hood 5 1\nroom 20 2\n")
      == refused("--ticks is below the longest lifetime, 20")
  })
}

test "a name that only looks like an earlier one is refused with its line" with scenarios {
  with_tool(() => {
    expect run_command("", input: "düse 20 3\nDüse 20 3\ndu\u{308}s\u{200b}e 30 3\n")
      == refused("line 3: an earlier sensor has the same name")
  })
}

test "only white space may follow a vertical tab in a comment" with scenarios {
  rest = each("# spare", "\u{a0}")
  with_tool(() => {
    expect run_command("", input: "hood 10 2 # fume hood\u{b} \t\nduct 20 3 # main\u{b}{rest}\n")
      == refused("line 2: the comment goes on after a form feed or a vertical tab")
  })
}
