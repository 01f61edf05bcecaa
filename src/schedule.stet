// Plans with both methods, chooses between them, and replays the schedule to measure it.
import ./conflict { Conflict, explain_miss, is_true_conflict }
import ./deferral { full_reach }
import ./deferred_replay { is_all_deferred, measure_plan, replay_plan }
import ./fixed_replay { is_fixed_run, measure_timetable, replay_timetable }
import ./periods { Fit, is_right }
import ./problems { Problem, is_valid_run }
import ./processor { Processor }
import ./readings { Update }
import ./rounds { Share }
import ./sensors { Rank, Ticks, greatest_cost, longest_lifetime, max_ticks, update_rate }
import ./timetable { Slot, run_length }

// What came of deferring. A valid schedule comes with the processor that ran it, and the reach
// to plan it again with.
pub type Deferred =
  | valid(run: Processor, most_held: Size, reach: Ticks)
  | missed(Conflict)
  | window_full

pub type Choice =
  | deferred(run: Processor, reach: Ticks)
  | fixed(run: Processor, slots: List<Slot>)
  | neither

// The choice, and what each method came to.
pub data Solution { choice: Choice, deferred: Deferred, fit: Fit }

pub fn solve(problem: Problem) -> Solution {
  // Whichever schedule is chosen has passed its replay, and a round holds across the join too.
  claim if result.choice.run() is some(run) {
    run.is_for(problem.sensors)
      and run.is_valid()
      and (problem.ending is :stops or run.can_repeat())
  }

  // Only a round of fixed periods has a length of its own.
  claim if result.choice is :deferred(run, _) { run.now == problem.horizon }
  claim if result.deferred is :valid(run, _, _) { run.now == problem.horizon }
  claim if result.choice is :fixed(run, slots) {
    run.now == run_length(slots, problem.horizon, problem.ending)
  }

  // In the replay of a deferred schedule, every update is as late as the more urgent ones allow.
  claim if result.deferred is :valid(run, _, _) { is_all_deferred(run, problem) }
  claim if result.choice is :deferred(run, _) { is_all_deferred(run, problem) }

  // Deferring gives up only if an update really has no room, or the window could be too short.
  claim if result.deferred is :missed(found) { is_true_conflict(found, problem) }
  claim if result.deferred is :window_full { problem.window < problem.horizon }

  // Fixed periods are a timetable, which holds for a run of any length.
  claim is_right(result.fit, problem.sensors, problem.horizon, problem.ending)
  claim if result.choice is :fixed(run, slots) { is_fixed_run(run, slots, problem) }

  // If a method worked, there's a schedule, and at least as great a share of it is free.
  claim if result.deferred is :valid(other, _, _) {
    result.choice.run() is some(run) and run.free_ticks * other.now >= other.free_ticks * run.now
  }

  claim if result.fit is :fits(_, free) {
    result.choice.run() is some(run) and run.free_ticks * free.length >= free.ticks * run.now
  }

  // A tie goes to deferring.
  claim if result.deferred is :valid(other, _, _) and result.choice is :fixed(run, _) {
    run.free_ticks * other.now > other.free_ticks * run.now
  }

  deferred = defer(problem)
  fit = periods.fit(problem.sensors, problem.horizon, problem.ending)
  if fit is :fits(slots, free) and not deferred.leaves_at_least(free) {
    run = measure_timetable(problem, slots, free)
    return Solution { choice: :fixed(run: run, slots: slots), deferred, fit }
  }

  choice: Choice = if deferred is :valid(run, _, reach) {
    :deferred(run: run, reach: reach)
  } else {
    :neither
  }

  Solution { choice, deferred, fit }
}

// Passes each update of the chosen schedule to `on_finish`, as it finishes. Nothing was stored, so
// this runs the schedule again.
pub fn each_update<E>(problem: Problem, choice: Choice, on_finish: fn(Rank, Update) fails E) {
  match choice {
    :deferred(_, reach) => _ = replay_plan(problem, reach, on_finish)
    :fixed(_, slots) => _ = replay_timetable(problem, slots, on_finish)
    :neither => {}
  }
}

pub fn Choice.run(self) -> read Processor? {
  match self {
    :deferred(run, _) | :fixed(run, _) => run
    :neither => none
  }
}

fn Deferred.leaves_at_least(self, free: Share) -> Bool {
  self is :valid(run, _, _) and run.free_share().is_at_least(free)
}

// Any reach that doesn't fail gives the same releases or miss. The order of trying them never
// depends on the window, so if one window is enough, a larger one is too.
fn defer(problem: Problem) -> Deferred {
  claim is_true_of(result, problem)

  longest = longest_lifetime(problem.sensors)
  likely = likely_reach(problem)
  if likely < longest
      and defer_with_reach(problem, likely) is some(found)
      and found is not :window_full {
    return found
  }

  if defer_with_reach(problem, full_reach) is some(found) and found is not :window_full {
    return found
  }

  // The window is tight, so look for the shortest reach that will do.
  var reach: Int = greatest_cost(problem.sensors)
  while reach < longest {
    if defer_with_reach(problem, reach) is some(found) { return found }
    reach *= 2
  }

  :window_full
}

// Long enough that planning seldom has to start again. It allows for a pile of costly updates, for
// a few updates of each sensor, and for a round's last updates, which all fall due together.
fn likely_reach(problem: Problem) -> Ticks {
  sensors = problem.sensors
  var reach = 64.0 * F64(greatest_cost(sensors)) + 4.0 * F64(sensors.size) / update_rate(sensors)
  if problem.ending is :repeats { reach += sensors.sum(sensor => F64(sensor.cost)) }
  reach.to_int_clamped(1, max_ticks)
}

// Returns none if the reach is too short.
fn defer_with_reach(problem: Problem, reach: Ticks) -> Deferred? {
  claim if result is some(found) { is_true_of(found, problem) } else { reach < full_reach }

  (outcome, run) = measure_plan(problem, reach)
  match outcome {
    :planned(most_held) => :valid(run: run, most_held: most_held, reach: reach)
    :missed(miss) => :missed(explain_miss(problem, reach, miss))
    :window_full => :window_full
    :overreached => none
  }
}

spec fn is_true_of(deferred: Deferred, problem: Problem) -> Bool {
  match deferred {
    :valid(run, _, _) =>
      is_valid_run(run, problem, problem.horizon) and is_all_deferred(run, problem)
    :missed(found) => is_true_conflict(found, problem)
    :window_full => problem.window < problem.horizon
  }
}
