// The proofs stop where the report begins, so these compare what it prints with the model.
import ./model { random_sensors }
import ./sensors { longest_lifetime }

// The lines, without the padding that lines up a table.
fn lines_of(report: Str) -> List<Text> { report.lines().map(line => line.words().list().join(" ")) }

fn expected_miss(problem: Problem, plan: model.Schedule, short: model.Shortfall) -> Text {
  sensor = problem.sensors[short.rank]
  update = if short.is_first { "first" } else { "next" }
  var expected = "Deferring finds no release for {sensor.name}.\n"
    + "Its {update} update needs {ticks(sensor.cost)} between {short.earliest} and {short.due_by}, "
    + "and can have only {short.free_ticks}.\n"

  competitors = plan.competitors(short)
  if competitors.is_empty() { return expected + "No other update is in its way.\n\n" }

  expected.add("\ncompeting sensor updates first released ticks taken\n")
  for (rank, updates, first_release, taken) in competitors {
    expected.add("{problem.sensors[rank].name} {updates} {first_release} {taken}\n")
  }

  expected + "\n"
}

fn expected_measurements(problem: Problem, plan: model.Schedule) -> Text {
  var expected = "sensor lifetime cost updates greatest age\n", ready_at = 0
  for rank, sensor in problem.sensors {
    own = plan.bookings.filter(booking => booking.rank == rank)
    age = model.greatest_age(own, rank, problem.horizon)
    expected.add("{sensor.name} {sensor.lifetime} {sensor.cost} {own.size} {age}\n")
    ready_at = max(ready_at, own[0].finish)
  }

  free = plan.owners.count(owner => owner is none)
  expected
    + "\nEvery reading has its first sample by tick {ready_at}.\nLeft for other work: {ticks(free)} ("
}

test "the report has the model's names and numbers" {
  seed = each(0..200)
  sensors = random_sensors(u64(seed), 8)
  horizon = longest_lifetime(sensors) + 3 * seed
  problem = Problem { sensors, horizon, window: 10_000 }
  solution = schedule.solve(problem)
  report = lines_of(text(problem, solution)).join("\n")

  deferred = model.deferred(sensors, horizon)
  if deferred.shortfall is some(short) {
    expect report.contains(expected_miss(problem, deferred, short))
  } else {
    expect report.contains(
      "Deferring leaves {ticks(deferred.owners.count(owner => owner is none))} ("
    )
    expect solution.choice is :fixed(_, _)
      or report.contains(expected_measurements(problem, deferred))
  }

  slots = model.best_fixed(sensors, horizon, :stops)
  if slots.size < sensors.size {
    expect report.contains("Fixed periods find no release for {sensors[slots.size].name}.")
  } else {
    left = model.left_by_fixed(sensors, slots, horizon)
    expect report.contains("Fixed periods leave {ticks(left)} (")
  }
}
