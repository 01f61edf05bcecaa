// Input and options that are refused.
import server/scenarios { run_command }
import ../main { refused, with_tool }

test "bad input exits with 2" with scenarios {
  with_tool(() => {
    expect run_command("x") == refused("\"x\": no such file or folder")
    expect run_command(each("lab --ticks 0", "lab --window -1")).exit_code == 2
    expect run_command("", input: "") == refused("there are no sensors")
    expect run_command("", input: "a 9 1\nb 9")
      == refused("line 2: expected a name, a lifetime and a cost")
  })
}

test "runs for a hundred lifetimes, unless that would take too long" with scenarios {
  with_tool(() => {
    expect run_command("lab").stdout.starts_with("Valid for 2000 ticks")
    expect run_command("", input: each("a 10 1\nb 1000000000 1", "a 1000000000000000000 1"))
      == refused("100 of the longest lifetime is too long a run; choose one with --ticks")
  })
}

test "a run must be long enough to try every sensor" with scenarios {
  with_tool(() => {
    expect run_command("lab --ticks 19") == refused("--ticks is below the longest lifetime, 20")
    expect run_command("lab --ticks 20").exit_code == 0
  })
}

test "a run that's too short for a sensor isn't listed" with scenarios {
  with_tool(() => {
    expect run_command("--ticks 19 --list", input: "hood 5 1\nroom 20 2\n")
      == refused("--ticks is below the longest lifetime, 20")
  })
}

test "a round has the default and the limits of a run" with scenarios {
  with_tool(() => {
    expect run_command("--repeat", input: "a 5 1").stdout.contains("repeat every 500 ticks.")
    expect run_command("lab --repeat --window 0 --ticks 19")
      == refused("--ticks is below the longest lifetime, 20")
  })
}

test "a name that only looks like an earlier one is refused with its line" with scenarios {
  with_tool(() => {
    expect run_command("", input: "düse 20 3\nDüse 20 3\ndu\u{308}s\u{200b}e 30 3\n")
      == refused("line 3: an earlier sensor has the same name")
  })
}

test "a sensor can't hide behind a form feed in a comment" with scenarios {
  with_tool(() => {
    expect run_command("", input: "duct 20 3\n# page\u{c}hood 10 2\n")
      == refused("line 2: the comment goes on after a form feed or a vertical tab")
  })
}

test "only white space may follow a vertical tab in a comment" with scenarios {
  rest = each("# spare", "\u{a0}")
  with_tool(() => {
    expect run_command("", input: "hood 10 2 # fume hood\u{b} \t\nduct 20 3 # main\u{b}{rest}\n")
      == refused("line 2: the comment goes on after a form feed or a vertical tab")
  })
}
