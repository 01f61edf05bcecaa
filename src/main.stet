// refresh [FILE]
//
// Reads a list of sensors, and prints their names in order of urgency.
import cli
import io
import system
import ./sensors { Sensors }

const exit_bad_input: u8 = 2
const exit_lost_output: u8 = 3

// Schedules each sensor's updates as late as its lifetime allows. FILE, or standard input, has a
// line for each sensor: NAME LIFETIME COST, in ticks.
data Options { file: cli.FileOrDash? }

Options is cli.Cli { file as "FILE" }

type Failure = bad_input(Text) | lost_output(Text)

fn read_sensors(file: cli.FileOrDash?) -> Sensors {
  input = io.reader_or_stdin(file?.path()).read_all() catch e { fail Failure.bad_input("{e}") }
  sensors.parse(input) catch e {
    fail Failure.bad_input(match e {
      :no_sensors => "there are no sensors"
      :bad_line(number, mistake) => "line {number}: {mistake.message}"
    })
  }
}

fn run(options: Options) -> u8 {
  by_rank = read_sensors(options.file)
  io.with_stdout(print => for sensor in by_rank { print("{sensor.name}\n") }) catch e {
    fail Failure.lost_output("the output is incomplete: {e}")
  }

  0
}

fn report_error(exit_code: u8, message: Str) -> u8 {
  io.report(exit_code, "refresh: {system.unquoted_line(message)}")
}

fn main() -> u8 {
  options = cli.read<Options>("refresh") catch e { return cli.report(e) }
  run(options) catch failure {
    match failure {
      :bad_input(message) => report_error(exit_bad_input, message)
      :lost_output(message) => report_error(exit_lost_output, message)
    }
  }
}
