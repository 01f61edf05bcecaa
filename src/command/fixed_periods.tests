// Falling back to fixed periods, and which periods are kept.
import server/scenarios { CommandResult, run_command }
import ../main { with_tool }

test "falls back to fixed periods when deferring finds no release" with scenarios {
  with_tool(() => {
    result = run_command("", input: "hood 11 3\nduct 14 3\nroom 30 4")
    expect result.exit_code == 0
    expect result.stdout.starts_with("""
      Valid for 3000 ticks, with fixed periods.

      sensor  lifetime  cost  updates  greatest age  offset  period
      hood          11     3      375            11       0       8
      duct          14     3      374            13       3       8
      room          30     4      187            26       6      16

      Every reading has its first sample by tick 16.
      Left for other work: 5 ticks (0.16%).

      Deferring finds no release for room.
      """)
  })
}

test "falls back to fixed periods when a last update misses" with scenarios {
  output = """
    Valid for ever, with fixed periods that repeat every 6 ticks.

    sensor  lifetime  cost  updates  greatest age  offset  period
    hood           5     1        2             4       0       3
    duct           8     2        1             8       1       6
    room          10     2        1             8       4       6

    Every reading has its first sample by tick 6.
    Left for other work: 0 ticks in 6 (0.00%).

    Deferring finds no release for room.
    Its last update needs 2 ticks between 20 and 24, and can have only 1.
    That sample has to last until tick 6 of the next round.

    competing sensor  updates  first released  ticks taken
    hood                    1              20            1
    duct                    1              22            2

    Fixed periods leave 0 ticks in 6 (0.00%).

    """

  with_tool(() => {
    expect run_command("--repeat --ticks 24", input: "hood 5 1\nduct 8 2\nroom 10 2\n")
      == CommandResult { stdout: output }
  })
}

test "a sensor takes a shorter period so that a later one fits" with scenarios {
  output = """
    Valid for ever, with fixed periods that repeat every 77 ticks.

    sensor  lifetime  cost  updates  greatest age  offset  period
    hood           8     1       11             8       0       7
    duct         101    13        1            92       1      77
    room         107     9        1            87      16      77
    filter       115    28        1           110      26      77

    Every reading has its first sample by tick 59.
    Left for other work: 16 ticks in 77 (20.77%).

    Deferring finds no release for filter.
    Its next update needs 28 ticks between 733 and 790, and can have only 27.

    competing sensor  updates  first released  ticks taken
    hood                    8             735            8
    duct                    1             773           13
    room                    1             762            9

    Fixed periods leave 16 ticks in 77 (20.77%).

    """

  input = "hood 8 1\nduct 101 13\nroom 107 9\nfilter 115 28\n"
  with_tool(() => {
    expect run_command("--repeat", input: input) == CommandResult { stdout: output }
  })
}

test "a shorter period in the middle leaves more free time" with scenarios {
  output = """
    Valid for ever, with fixed periods that repeat every 60 ticks.

    sensor  lifetime  cost  updates  greatest age  offset  period
    a              7     1       12             6       0       5
    b             32     6        3            27       1      20
    c            111    28        1           110       8      60

    Every reading has its first sample by tick 58.
    Left for other work: 2 ticks in 60 (3.33%).

    Deferring finds no release for c.
    Its last update needs 28 ticks between 11068 and 11100, and can have only 15.
    That sample has to last until tick 48 of the next round.

    competing sensor  updates  first released  ticks taken
    a                       5           11070            5
    b                       2           11069           12

    Fixed periods leave 2 ticks in 60 (3.33%).

    """

  input = "a 7 1\nb 32 6\nc 111 28\n"
  with_tool(() => {
    expect run_command("--repeat", input: input) == CommandResult { stdout: output }
  })
}

test "a shorter period lets a later one be longer" with scenarios {
  output = """
    Valid for ever, with fixed periods that repeat every 32 ticks.

    sensor  lifetime  cost  updates  greatest age  offset  period
    hood           5     1        8             5       0       4
    duct          25     1        2            17       1      16
    room          44     6        1            40       2      32

    Every reading has its first sample by tick 10.
    Left for other work: 16 ticks in 32 (50.00%).

    Deferring outgrows the window of 0 bookings.
    Fixed periods leave 16 ticks in 32 (50.00%).

    """

  input = "hood 5 1\nduct 25 1\nroom 44 6\n"
  with_tool(() => {
    expect run_command("--repeat --window 0", input: input) == CommandResult { stdout: output }
  })
}

test "long lifetimes get fixed periods that are below their longest" with scenarios {
  output = """
    Valid for 1000100 ticks, with fixed periods.

    sensor  lifetime  cost  updates  greatest age  offset  period
    fast         100     5    10528           100       0      95
    b          10000     1      103          9786       5    9785
    c          10001   200      103          9995       6    9785

    Every reading has its first sample by tick 216.
    Left for other work: 926757 ticks (92.66%).

    Deferring outgrows the window of 0 bookings.
    Fixed periods leave 926757 ticks (92.66%).

    """

  input = "fast 100 5\nb 10000 1\nc 10001 200\n"
  with_tool(() => {
    expect run_command("--window 0", input: input) == CommandResult { stdout: output }
  })
}

test "if no periods fit, the longest that place the most sensors are reported" with scenarios {
  output = """
    No valid schedule was found.

    Deferring outgrows the window of 0 bookings.
    Fixed periods find no release for filter.

    competing sensor  cost  offset  period
    hood                 1       0       4
    duct                 2       1      12
    room                 4       3      12

    """

  input = "hood 5 1\nduct 18 2\nroom 19 4\nfilter 21 5\n"
  with_tool(() => {
    expect run_command("--repeat --window 0", input: input)
      == CommandResult { exit_code: 1, stdout: output }
  })
}
