// These tests run the real main on a simulated machine. So do those in command/, which has a file
// for each topic other than the plain report.
import server/scenarios { CommandResult, run_command, start_command, write_file }

pub fn with_tool(scene: fn()) {
  files = [("lab", "# name lifetime cost\nhood 5 1\nduct 10 2\nroom 20 2\n")]
  scenarios.run(main, autostart: false, files: files.map(x => (x.0, x.1.bytes)), scene)
}

pub fn refused(message: Str) -> CommandResult {
  CommandResult { exit_code: 2, stderr: "refresh: {message}\n" }
}

test "reports each reading's greatest age and the time left" with scenarios {
  report = """
    Valid for 30 ticks, with deferred updates.

    sensor  lifetime  cost  updates  greatest age
    hood           5     1        8             5
    duct          10     2        4            10
    room          20     2        2            20

    Every reading has its first sample by tick 6.
    Left for other work: 10 ticks (33.33%).

    Deferring leaves 10 ticks (33.33%), and holds at most 14 bookings at once.
    Fixed periods leave 10 ticks (33.33%).

    """

  with_tool(() => {
    expect run_command("lab --ticks 30") == CommandResult { stdout: report }
    expect run_command(each("--ticks 30", "- --ticks 30"), input: "room 20 2\nhood 5 1\nduct 10 2")
      == CommandResult { stdout: report }
  })
}

test "reports a file's sensors in order of urgency" with scenarios {
  output = """
    Valid for 40 ticks, with deferred updates.

    sensor  lifetime  cost  updates  greatest age
    hood           7     1        7             7
    duct          12     2        4            12
    room          25     3        2            25

    Every reading has its first sample by tick 6.
    Left for other work: 19 ticks (47.50%).

    Deferring leaves 19 ticks (47.50%), and holds at most 13 bookings at once.
    Fixed periods leave 18 ticks (45.00%).

    """

  with_tool(() => {
    write_file("unsorted", "room 25 3\nhood 7 1\nduct 12 2\n")
    expect run_command("unsorted --ticks 40") == CommandResult { stdout: output }
  })
}

test "a reader that goes away ends the tool with 141" with scenarios {
  with_tool(() => {
    process = start_command("lab")
    process.close_output()
    expect process.wait_for_exit(1m) == 141
  })
}
