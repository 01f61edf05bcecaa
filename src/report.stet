// The words and tables of the report.
import unicode
import ./conflict { Conflict }
import ./processor { Processor }
import ./schedule { Deferred, Problem }

pub fn text(problem: Problem, deferred: Deferred) -> Text {
  match deferred {
    :valid(run, most_held) => {
      "Valid for {ticks(problem.horizon)}, with deferred updates.\n"
        + "The window held at most {counted(most_held, "booking")}.\n\n"
        + measurements(problem, run)
    }
    :missed(found) => "No valid schedule.\n\nDeferring finds " + no_release(problem, found)
    :window_full =>
      "No valid schedule.\n\nDeferring needs a window of more than {problem.window}.\n"
  }
}

fn measurements(problem: Problem, run: Processor) -> Text {
  var rows: List<List<Text>> = [["sensor", "lifetime", "cost", "updates", "greatest age"]]
  for rank, reading in run.readings {
    rows.push([
      problem.sensors[rank].name,
      "{reading.lifetime}",
      "{reading.cost}",
      "{reading.update_count}",
      "{reading.greatest_age_by(run.now)}",
    ])
  }

  ready_at = run.readings.filter_map(reading => reading.first_ready_at).max() else {
    panic("a valid run has samples")
  }

  name_and_numbers(rows)
    + "\nEvery reading has its first sample by tick {ready_at}.\n"
    + "Left for other work: {ticks(run.free_ticks)} ({percent(run.free_ticks, problem.horizon)}).\n"
}

fn no_release(problem: Problem, found: Conflict) -> Text {
  sensor = problem.sensors[found.rank]
  update = if found.from == 0 { "first" } else { "next" }
  summary = "no release for {sensor.name}.\n"
    + "Its {update} update needs {ticks(sensor.cost)} between {found.from} and {found.until}, "
    + "and can have only {found.free_ticks()}.\n"
  if found.competitors.is_empty() { return summary + "No other update is in its way.\n" }

  var rows: List<List<Text>> = [["competing sensor", "updates", "first released", "ticks taken"]]
  for competitor in found.competitors {
    rows.push([
      problem.sensors[competitor.rank].name,
      "{competitor.updates}",
      "{competitor.first_release}",
      "{competitor.ticks}",
    ])
  }

  summary + "\n" + name_and_numbers(rows)
}

// A table whose first column is a name, and whose others are numbers.
fn name_and_numbers(rows: [List<Text>]) -> Text {
  alignments = List.filled_by(rows[0].size, column => {
    if column == 0 { unicode.Align.left } else { unicode.Align.right }
  })

  unicode.format_table(rows, alignments)
}

fn ticks(count: Int) -> Text { counted(count, "tick") }

// Numbers have no commas, so that they can be pasted into an option.
fn counted(count: Int, noun: Str) -> Text {
  if count == 1 { "1 {noun}" } else { "{count} {noun}s" }
}

// Rounds down, so that it never promises time that isn't there.
fn percent(part: Int, whole: Int) -> Text {
  require 0 <= part <= whole, whole > 0

  hundredths = 10_000.mul_div(part, whole, :floor) else never
  "{hundredths / 100}.{(hundredths % 100).zero_pad(2)}%"
}

test percent {
  0, 7                   => "0.00%"
  2, 3                   => "66.66%"
  1, 2000                => "0.05%"
  (1 << 60) - 1, 1 << 60 => "99.99%"
  7, 7                   => "100.00%"
}
