// Plans a schedule, and replays it to measure it.
import ./conflict { Conflict, Observer }
import ./deferral { Miss }
import ./processor { Processor, Release }
import ./readings { Update }
import ./sensors { Rank, Sensors, Ticks, longest_lifetime, update_rate }

// A run covers the ticks before `horizon`, and holds at most `window` bookings at once.
pub data Problem { sensors: Sensors, horizon: Ticks, window: Size }
  where longest_lifetime(sensors) <= horizon

// What came of deferring. A valid schedule comes with the processor that ran it.
pub type Deferred = valid(run: Processor, most_held: Size) | missed(Conflict) | window_full

const default_lifetimes = 100
const most_default_updates = 1e9

// A hundred of the longest lifetime. It's none if that would keep the user waiting for minutes.
pub fn default_horizon(sensors: Sensors) -> Ticks? {
  horizon = try Ticks.of(try longest_lifetime(sensors).checked_mul(default_lifetimes))
  if F64(horizon) * update_rate(sensors) > most_default_updates { none } else { horizon }
}

pub fn defer<E>(problem: Problem, on_finish: fn(Rank, Update) fails E) -> Deferred {
  claim if succeeds and result is :valid(run, _) { is_complete(run, problem) }

  var run = Processor.new(problem.sensors)
  outcome = deferral.plan(problem.sensors, problem.horizon, problem.window, release => {
    run.release(release, on_finish)
  })

  match outcome {
    :planned(most_held) => :valid(run: finished(run, problem, on_finish), most_held: most_held)
    :missed(miss) => :missed(explain_miss(problem, miss))
    :window_full => :window_full
  }
}

fn explain_miss(problem: Problem, miss: Miss) -> Conflict {
  var observer = Observer.new(problem.sensors, miss.rank, miss.earliest, miss.expiry)
  _ = deferral.plan(
    problem.sensors,
    problem.horizon,
    problem.window,
    release => observer.see(release),
  )
  observer.conflict()
}

// The planners aren't proved, so every schedule has to pass this check before it's called valid.
fn finished<E>(
  take run: Processor,
  problem: Problem,
  on_finish: fn(Rank, Update) fails E,
) -> Processor {
  claim if succeeds { is_complete(result, problem) }

  run.run_until(problem.horizon, on_finish)
  if not is_complete(run, problem) { panic("the planned schedule failed its replay") }
  run
}

// Whether the run kept these very sensors fresh, for the whole horizon.
pub fn is_complete(run: Processor, problem: Problem) -> Bool {
  run.now == problem.horizon and run.is_for(problem.sensors) and run.is_valid()
}
