// refresh [FILE]
//
// Reads a list of sensors, schedules their updates, and reports on the result.
import cli
import io
import system
import ./by_release
import ./problems { Problem }
import ./readings { Update }
import ./report
import ./rounds { Ending }
import ./schedule { Solution }
import ./sensors { Sensor, Sensors, Ticks }

const exit_no_schedule: u8 = 1
const exit_bad_input: u8 = 2
const exit_lost_output: u8 = 3

// Schedules each sensor's updates as late as its lifetime allows. FILE, or standard input, has a
// line for each sensor: NAME LIFETIME COST, in ticks.
data Options {
  file: cli.FileOrDash?,
  ticks: Ticks?,  // the length of a run or a deferred round (default: 100 of the longest lifetime)
  window: Size = 65_536,  // the most future bookings to hold at once
  repeat: Bool,  // make a table that can be replayed round after round
  list: Bool,  // print each update (sensor, release, finish) in place of the report
  by_release: Bool,  // print the list with the earliest release first (implies --list)
}

Options is cli.Cli { file as "FILE", ticks as "--ticks N", window as "--window N" }

type Failure = bad_input(Text) | lost_output(Text)

fn read_sensors(file: cli.FileOrDash?) -> Sensors {
  input = io.reader_or_stdin(file?.path()).read_all() catch e { fail Failure.bad_input("{e}") }
  sensors.parse(input) catch e {
    fail Failure.bad_input(match e {
      :no_sensors => "there are no sensors"
      :bad_line(number, mistake) => "line {number}: {mistake.message}"
    })
  }
}

fn read_problem(options: Options) -> Problem {
  by_rank = read_sensors(options.file)
  horizon = options.ticks
    else problems.default_horizon(by_rank)
    else fail Failure.bad_input(
      "100 of the longest lifetime is too long a run; choose one with --ticks"
    )

  // A shorter run could be called valid without ever trying that sensor.
  longest = sensors.longest_lifetime(by_rank)
  if horizon < longest {
    fail Failure.bad_input("--ticks is below the longest lifetime, {longest}")
  }

  ending: Ending = if options.repeat { :repeats } else { :stops }
  Problem { sensors: by_rank, horizon, window: options.window, ending }
}

fn run(options: Options) -> u8 {
  problem = read_problem(options)
  solution = schedule.solve(problem)
  print_result(problem, solution, options) catch e {
    fail Failure.lost_output("the output is incomplete: {e}")
  }

  if solution.choice is :neither { exit_no_schedule } else { 0 }
}

fn print_result(problem: Problem, solution: Solution, options: Options) {
  if not (options.list or options.by_release) {
    io.with_stdout(print => print(report.text(problem, solution)))
  } else if solution.choice.run() is some(chosen) {
    io.with_stdout(print => {
      if problem.ending is :repeats { print("# repeats every {report.ticks(chosen.now)}\n") }
      if options.by_release {
        _ = by_release.each_update(problem, solution.choice, (rank, update) => {
          print_update(problem.sensors[rank], update, print)
        })
      } else {
        schedule.each_update(problem, solution.choice, (rank, update) => {
          print_update(problem.sensors[rank], update, print)
        })
      }
    })
  } else {
    // Whatever reads the list mustn't take the report for one.
    io.print_error(report.text(problem, solution).trim_end())
  }
}

inline fn print_update(sensor: Sensor, update: Update, print: fn([u8]) fails io.Error) {
  print("{sensor.name} {update.sampled_at} {update.finished_at}\n")
}

fn report_error(exit_code: u8, message: Str) -> u8 {
  io.report(exit_code, "refresh: {system.unquoted_line(message)}")
}

fn main() -> u8 {
  options = cli.read<Options>("refresh") catch e { return cli.report(e) }
  run(options) catch failure {
    match failure {
      :bad_input(message) => report_error(exit_bad_input, message)
      :lost_output(message) => report_error(exit_lost_output, message)
    }
  }
}
