// Runs a deferred plan's releases on the processor, as they're planned.
import ./bookings { Bookings }
import ./deferral { Outcome, full_reach, release_owns_its_tick, releases_of }
import ./deferred_runs { ready_for_next_release, replay_is_valid }
import ./problems { Problem, checked, is_valid_run }
import ./processor { Processor, is_at_last_release }
import ./readings { Update }
import ./rules { is_deferred, next_due }
import ./sensors { Rank, Ticks, max_ticks }

// Planning always comes to an end, and its schedule never fails the replay. These claims can't
// go on `replay_plan`, where they'd have to hold of printing a list too.
pub fn measure_plan(problem: Problem, reach: Ticks) -> (Outcome, Processor) {
  claim never panics
  claim terminates

  replay_plan(problem, reach, (_, _) => {})
}

// Passes each update to `on_finish`, as it finishes. The run is whole only if the outcome is
// `planned`.
pub fn replay_plan<E>(
  problem: Problem,
  reach: Ticks,
  on_finish: fn(Rank, Update) fails E,
) -> (Outcome, Processor) {
  claim if succeeds and result is (:planned(_), run) {
    is_valid_run(run, problem, problem.horizon) and is_all_deferred(run, problem)
  }

  claim if succeeds and result.0 is :gave_up(:window_full) { problem.window < problem.horizon }
  claim if succeeds and result.0 is :gave_up(:overreached) { reach < full_reach }

  var run = Processor.new(problem.sensors), bookings = Bookings.new(problem, reach)
  while bookings.next() is some(booking) {
    invariant bookings.planner.is_for(problem) and run.is_for(problem.sensors)
    invariant run.releases == releases_of(bookings.given) and is_at_last_release(run)
    decreases max_ticks + 1 - (run.releases.last()?.at else -1)

    prove booking.release == bookings.planner.handed_out[run.releases.size]
    run.run_until(booking.release.at, on_finish)
    proof ready_for_next_release(run, bookings.planner)
    prove run.readings[booking.release.rank].ticks_needed == 0
    run.start(booking.release.rank)
  }

  outcome = bookings.outcome()
  if outcome is not :planned(_) { return (outcome, run) }

  prove run.releases == bookings.planner.handed_out
  prove bookings.planner.needs_no_more() and bookings.planner.free.forgotten >= problem.horizon
  proof if run.releases.last() is some(last) { release_owns_its_tick(bookings.planner, last) }
  run.run_until(problem.horizon, on_finish)
  proof replay_is_valid(run, bookings.planner)
  prove run.is_for(problem.sensors) and run.now == problem.horizon
  prove run.is_valid()
  prove problem.ending is :stops or run.can_repeat()
  (outcome, checked(run, problem, problem.horizon))
}

// Whether each sensor's updates are as late as they can be, and it needs no more.
pub spec fn is_all_deferred(run: Processor, problem: Problem) -> Bool {
  run.readings.size == problem.sensors.size and every rank, sensor in problem.sensors {
    updates = run.readings[rank].history
    is_deferred(run.timeline, rank, sensor, updates, problem.horizon, problem.ending)
      and next_due(sensor, updates, problem.horizon, problem.ending) is none
  }
}
