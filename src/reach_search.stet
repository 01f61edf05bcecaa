// Defers with one reach after another, until the planner comes to a schedule or a miss.
import ./bookings { Bookings }
import ./conflict { Conflict, explain_miss, is_true_conflict }
import ./deferral { full_reach }
import ./deferred_replay { is_all_deferred, measure_plan, replay_plan }
import ./plans { is_earliest_miss }
import ./problems { Problem, is_valid_run }
import ./processor { Processor }
import ./readings { Update }
import ./sensors { Rank, Ticks, greatest_cost, longest_lifetime, max_ticks, update_rate }

// A schedule that has passed its replay. None of its updates were stored, so it keeps the reach to
// plan them again with.
pub type DeferredSchedule {
  pub readonly run: Processor,
  pub readonly most_held: Size,
  reach: Ticks,
}

pub type Deferred = valid(DeferredSchedule) | missed(Conflict) | window_full

// Any reach that doesn't fail gives the same releases or miss. The order of trying them never
// depends on the window, so if one window is enough, a larger one is too.
pub fn defer(problem: Problem) -> Deferred {
  claim is_true_of(result, problem)

  longest = longest_lifetime(problem.sensors)
  likely = likely_reach(problem)
  if likely < longest
      and defer_with_reach(problem, likely) is some(found)
      and found is not :window_full {
    return found
  }

  if defer_with_reach(problem, full_reach) is some(found) and found is not :window_full {
    return found
  }

  // The window is tight, so look for the shortest reach that will do.
  var reach: Int = greatest_cost(problem.sensors)
  while reach < longest {
    if defer_with_reach(problem, reach) is some(found) { return found }
    reach *= 2
  }

  :window_full
}

// These two are rules of thumb, which no claim depends on. If they're too low, planning often
// starts again, and if they're too high, it holds more bookings than it needs to. Other values give
// the same releases and misses, but can change the report's count of bookings held, and which
// windows are enough.
const costly_updates_in_a_pile = 64.0
const updates_of_each_sensor = 4.0

// Long enough that planning seldom has to start again. It allows for a pile of the costliest
// updates, for the time in which there are a few updates for each sensor, and for a round's last
// updates, which all fall due together.
fn likely_reach(problem: Problem) -> Ticks {
  sensors = problem.sensors
  var reach = costly_updates_in_a_pile * F64(greatest_cost(sensors))
    + updates_of_each_sensor * F64(sensors.size) / update_rate(sensors)
  if problem.ending is :repeats { reach += sensors.sum(sensor => F64(sensor.cost)) }
  reach.to_int_clamped(1, max_ticks)
}

// Returns none if the reach is too short.
fn defer_with_reach(problem: Problem, reach: Ticks) -> Deferred? {
  claim if result is some(found) { is_true_of(found, problem) } else { reach < full_reach }

  (outcome, run) = measure_plan(problem, reach)
  match outcome {
    :planned(most_held) => :valid(DeferredSchedule { run, most_held, reach })
    :missed(miss) => :missed(explain_miss(problem, reach, miss))
    :gave_up(:window_full) => :window_full
    :gave_up(:overreached) => none
  }
}

pub spec fn is_true_of(deferred: Deferred, problem: Problem) -> Bool {
  match deferred {
    :valid(schedule) => is_valid_run(schedule.run, problem, problem.horizon)
      and is_all_deferred(schedule.run, problem)
    :missed(found) => is_true_conflict(found, problem)
      and is_earliest_miss(found.miss, problem.sensors, problem.horizon, problem.ending)
    :window_full => problem.window < problem.horizon
  }
}

// Plans the schedule again.
pub fn DeferredSchedule.bookings(self, problem: Problem) -> Bookings {
  claim result.planner.is_for(problem) and result.given.is_empty()

  Bookings.new(problem, @reach)
}

// Plans and runs the schedule again, and passes each update to `on_finish` as it finishes.
pub fn DeferredSchedule.replay<E>(self, problem: Problem, on_finish: fn(Rank, Update) fails E) {
  _ = replay_plan(problem, @reach, on_finish)
}
