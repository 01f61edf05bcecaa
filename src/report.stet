// The words and tables of the report.
import unicode
import ./conflict { Conflict }
import ./periods { Fit }
import ./problems { Problem }
import ./processor { Processor }
import ./reach_search { Deferred }
import ./rounds { Ending, Share }
import ./schedule { Solution }
import ./timetable { Slot }

// The verdict and its measurements come first, and then what became of each method.
pub fn text(problem: Problem, solution: Solution) -> Text {
  verdict = match solution.choice {
    :deferred(chosen) => measurements(problem, "deferred updates", chosen.run, none)
    :fixed(run, slots) => measurements(problem, "fixed periods", run, slots)
    :neither => "No valid schedule was found.\n"
  }

  var text =
    "{verdict}\n{deferral_outcome(problem, solution.deferred)}{fit_outcome(problem, solution.fit)}"

  // If there's no schedule, one method or the other has to name the updates in the way.
  if solution.deferred is :window_full
      and solution.fit is :no_room(slots)
      and not slots.is_empty() {
    text.add("\n{competing_periods(problem, slots)}")
  }

  text
}

fn measurements(problem: Problem, method: Str, run: Processor, slots: [Slot]?) -> Text {
  var rows: List<List<Text>> = [["sensor", "lifetime", "cost", "updates", "greatest age"]]
  if slots is not none { rows[0].append(["offset", "period"]) }
  for rank, reading in run.readings {
    var row: List<Text> = [
      problem.sensors[rank].name,
      "{reading.lifetime}",
      "{reading.cost}",
      "{reading.update_count}",
      "{run.greatest_age(rank, problem.ending)}",
    ]
    if slots is some(all) { row.append(["{all[rank].offset}", "{all[rank].period}"]) }
    rows.push(row)
  }

  ready_at = run.readings.filter_map(reading => reading.first_ready_at).max() else {
    panic("a valid run has samples")
  }

  verdict = match problem.ending {
    :stops => "Valid for {ticks(run.now)}, with {method}."
    :repeats => "Valid for ever, with {method} that repeat every {ticks(run.now)}."
  }

  "{verdict}\n\n{name_and_numbers(rows)}\n"
    + "Every reading has its first sample by tick {ready_at}.\n"
    + "Left for other work: {share(run.free_share(), problem.ending)}.\n"
}

fn deferral_outcome(problem: Problem, deferred: Deferred) -> Text {
  match deferred {
    :valid(found) => {
      leaves = "Deferring leaves {share(found.run.free_share(), problem.ending)}"
      match problem.ending {
        :stops => "{leaves}, and holds at most {counted(found.most_held, "booking")} at once.\n"
        :repeats => "{leaves}.\n"
      }
    }
    :missed(found) => "Deferring finds {no_release(problem, found)}\n"
    :window_full => "Deferring outgrows the window of {counted(problem.window, "booking")}.\n"
  }
}

fn fit_outcome(problem: Problem, fit: Fit) -> Text {
  match fit {
    :fits(_, free) => "Fixed periods leave {share(free, problem.ending)}.\n"
    :no_room(slots) => "Fixed periods find no release for {problem.sensors[slots.size].name}.\n"
  }
}

fn no_release(problem: Problem, found: Conflict) -> Text {
  miss = found.miss
  sensor = problem.sensors[miss.rank]
  update = match miss.kind {
    :first => "first"
    :next => "next"
    :last(_) => "last"
  }

  var summary = "no release for {sensor.name}.\n"
    + "Its {update} update needs {ticks(sensor.cost)} between {miss.earliest} and {miss.due_by}, "
    + "and can have only {miss.free_ticks}.\n"
  if miss.kind is :last(tick) {
    summary.add("That sample has to last until tick {tick} of the next round.\n")
  }

  if found.competitors.is_empty() { return summary + "No other update is in its way.\n" }

  var rows: List<List<Text>> = [["competing sensor", "updates", "first released", "ticks taken"]]
  for competitor in found.competitors {
    rows.push([
      problem.sensors[competitor.rank].name,
      "{competitor.updates}",
      "{competitor.first_release}",
      "{competitor.ticks}",
    ])
  }

  summary + "\n" + name_and_numbers(rows)
}

fn competing_periods(problem: Problem, slots: [Slot]) -> Text {
  var rows: List<List<Text>> = [["competing sensor", "cost", "offset", "period"]]
  for rank, slot in slots {
    sensor = problem.sensors[rank]
    rows.push([sensor.name, "{sensor.cost}", "{slot.offset}", "{slot.period}"])
  }

  name_and_numbers(rows)
}

// A table whose first column is a name, and whose others are numbers.
fn name_and_numbers(rows: [List<Text>]) -> Text {
  alignments = List.filled_by(rows[0].size, column => {
    if column == 0 { unicode.Align.left } else { unicode.Align.right }
  })

  unicode.format_table(rows, alignments)
}

fn share(free: Share, ending: Ending) -> Text {
  of_round = if ending is :repeats { " in {free.length}" } else { "" }
  "{ticks(free.ticks)}{of_round} ({percent(free.ticks, free.length)})"
}

pub fn ticks(count: Int) -> Text { counted(count, "tick") }

// Numbers have no commas, so that they can be pasted into an option.
fn counted(count: Int, noun: Str) -> Text {
  if count == 1 { "1 {noun}" } else { "{count} {noun}s" }
}

// Rounds down, so that it never promises time that isn't there.
fn percent(part: Int, whole: Int) -> Text {
  require 0 <= part <= whole, whole > 0

  hundredths = 10_000.mul_div(part, whole, :floor) else never
  "{hundredths / 100}.{(hundredths % 100).zero_pad(2)}%"
}

test percent {
  0, 7                   => "0.00%"
  2, 3                   => "66.66%"
  1, 2000                => "0.05%"
  (1 << 60) - 1, 1 << 60 => "99.99%"
  7, 7                   => "100.00%"
}
