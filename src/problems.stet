// What is to be scheduled, and the check that any answer has to pass.
import ./processor { Processor }
import ./rounds { Ending }
import ./sensors { Sensors, Ticks, is_ranked, longest_lifetime, update_rate }

// A run covers the ticks before `horizon`, and holds at most `window` bookings at once.
pub data Problem { sensors: Sensors, horizon: Ticks, window: Size, ending: Ending = :stops }
  where longest_lifetime(sensors) <= horizon and is_ranked(sensors)

const default_lifetimes = 100
const most_default_updates = 1e8

// A hundred of the longest lifetime. It's none if that would keep the user waiting, which should
// be their choice.
pub fn default_horizon(sensors: Sensors) -> Ticks? {
  horizon = try Ticks.of(try longest_lifetime(sensors).checked_mul(default_lifetimes))
  if F64(horizon) * update_rate(sensors) > most_default_updates { none } else { horizon }
}

// Every schedule has to pass this check before it's called valid.
pub fn checked(take run: Processor, problem: Problem, length: Ticks) -> Processor {
  claim identical(result, old run) and is_valid_run(result, problem, length)

  if not is_valid_run(run, problem, length) { panic("the planned schedule failed its replay") }
  run
}

// Whether the run kept these very sensors fresh, for its whole length and across any join.
pub fn is_valid_run(run: Processor, problem: Problem, length: Ticks) -> Bool {
  run.now == length
    and run.is_for(problem.sensors)
    and run.is_valid()
    and (problem.ending is :stops or run.can_repeat())
}
