// What --window changes, and what it must not.
import server/scenarios { CommandResult, run_command }
import ../main { with_tool }

test "falls back to fixed periods when the window is too short" with scenarios {
  with_tool(() => {
    result = run_command("lab --window 0")
    expect result.exit_code == 0 and result.stdout.contains("with fixed periods")
    expect result.stdout.contains("Deferring outgrows the window of 0 bookings.\n")
  })
}

test "still names the competitors when the window is too short to find them" with scenarios {
  report = """
    No valid schedule was found.

    Deferring outgrows the window of 1 booking.
    Fixed periods find no release for room.

    competing sensor  cost  offset  period
    hood                 1       0       3
    duct                 2       1       6

    """

  with_tool(() => {
    expect run_command("--window 1", input: "hood 4 1\nduct 8 2\nroom 12 3")
      == CommandResult { exit_code: 1, stdout: report }
  })
}

test "a slow sensor doesn't hide a miss behind a full window" with scenarios {
  with_tool(() => {
    urgent = "hood 4 1\nduct 8 2\nroom 12 3\n"
    expect run_command("--window 100", input: urgent + "log 10000 500")
      == run_command("--window 100", input: urgent)
  })
}

test "a larger window doesn't lose a schedule that a smaller one found" with scenarios {
  with_tool(() => {
    result = run_command("--window {each(8, 9)}", input: "a 8 2\nb 9 2\nc 13 2\nd 13 1")
    expect result.stdout.starts_with("Valid for 1300 ticks, with deferred updates.")
  })
}

fn input_with_slow_sensors(count: Size, lifetime: Int, spacing: Int, cost: Int) -> Text {
  slow = List.filled_by(count, i => "s{i} {lifetime + spacing * i} {cost}\n")
  "hood 9 1\nduct 52 12\nroom 90 19\n" + slow.join("")
}

test "slow sensors that fall due far apart fit in a short window" with scenarios {
  input = input_with_slow_sensors(60, 50_000, 797, 60)
  with_tool(() => {
    result = run_command("--repeat --ticks 120000 --window 2000", input: input)
    expect result.stdout.contains("Deferring leaves 19924 ticks in 120000 (16.60%).")
    expect result == run_command("--repeat --ticks 120000 --window 1000000", input: input)
  })
}

test "hundreds of slow sensors fit in the default window" with scenarios {
  with_tool(() => {
    input = input_with_slow_sensors(300, 1_000_000, 7919, 500)
    expect run_command("--repeat --ticks 5000000", input: input).stdout.ends_with("""
      Every reading has its first sample by tick 644775.
      Left for other work: 709178 ticks in 5000000 (14.18%).

      Deferring leaves 709178 ticks in 5000000 (14.18%).
      Fixed periods find no release for room.

      """)
  })
}
