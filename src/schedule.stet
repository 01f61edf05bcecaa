// Plans with both methods, chooses between them, and replays the schedule to measure it.
import ./bookings { Bookings }
import ./conflict { Conflict, Observer, is_in_the_way }
import ./deferral { Outcome, Planner, full_reach, release_owns_its_tick, releases_of }
import ./fixed_replay { is_fixed_run, measure_timetable, replay_timetable }
import ./misses { Miss }
import ./periods { Fit, is_right }
import ./problems { Problem, checked, is_valid_run }
import ./processor {
  Processor, Release, is_at_last_release, is_true_record, runs_only_what_waits,
  runs_the_most_urgent, was_sampled_at,
}
import ./readings { Update, is_kept_fresh }
import ./rounds { Ending, Share }
import ./rules { has_run, is_deferred, next_due, under_way_at }
import ./sensors {
  Rank, Sensor, Ticks, Time, greatest_cost, longest_lifetime, max_ticks, update_rate,
}
import ./timeline { Timeline, all_ticks, idle, same_ticks, split_ticks }
import ./timetable { Slot, run_length }

part proofs/schedule

// What came of deferring. A valid schedule comes with the processor that ran it, and the reach
// to plan it again with.
pub type Deferred =
  | valid(run: Processor, most_held: Size, reach: Ticks)
  | missed(Conflict)
  | window_full

pub type Choice =
  | deferred(run: Processor, reach: Ticks)
  | fixed(run: Processor, slots: List<Slot>)
  | neither

// The choice, and what each method came to.
pub data Solution { choice: Choice, deferred: Deferred, fit: Fit }

pub fn solve(problem: Problem) -> Solution {
  // Whichever schedule is chosen has passed its replay, and a round holds across the join too.
  claim if result.choice.run() is some(run) {
    run.is_for(problem.sensors)
      and run.is_valid()
      and (problem.ending is :stops or run.can_repeat())
  }

  // Only a round of fixed periods has a length of its own.
  claim if result.choice is :deferred(run, _) { run.now == problem.horizon }
  claim if result.deferred is :valid(run, _, _) { run.now == problem.horizon }
  claim if result.choice is :fixed(run, slots) {
    run.now == run_length(slots, problem.horizon, problem.ending)
  }

  // In the replay of a deferred schedule, every update is as late as the more urgent ones allow.
  claim if result.deferred is :valid(run, _, _) { is_all_deferred(run, problem) }
  claim if result.choice is :deferred(run, _) { is_all_deferred(run, problem) }

  // Deferring gives up only if an update really has no room, or the window could be too short.
  claim if result.deferred is :missed(found) { is_true_conflict(found, problem) }
  claim if result.deferred is :window_full { problem.window < problem.horizon }

  // Fixed periods are a timetable, which holds for a run of any length.
  claim is_right(result.fit, problem.sensors, problem.horizon, problem.ending)
  claim if result.choice is :fixed(run, slots) { is_fixed_run(run, slots, problem) }

  // If a method worked, there's a schedule, and at least as great a share of it is free.
  claim if result.deferred is :valid(other, _, _) {
    result.choice.run() is some(run) and run.free_ticks * other.now >= other.free_ticks * run.now
  }

  claim if result.fit is :fits(_, free) {
    result.choice.run() is some(run) and run.free_ticks * free.length >= free.ticks * run.now
  }

  // A tie goes to deferring.
  claim if result.deferred is :valid(other, _, _) and result.choice is :fixed(run, _) {
    run.free_ticks * other.now > other.free_ticks * run.now
  }

  deferred = defer(problem)
  fit = periods.fit(problem.sensors, problem.horizon, problem.ending)
  if fit is :fits(slots, free) and not deferred.leaves_at_least(free) {
    run = measure_timetable(problem, slots, free)
    return Solution { choice: :fixed(run: run, slots: slots), deferred, fit }
  }

  choice: Choice = if deferred is :valid(run, _, reach) {
    :deferred(run: run, reach: reach)
  } else {
    :neither
  }

  Solution { choice, deferred, fit }
}

// Passes each update of the chosen schedule to `on_finish`, as it finishes. Nothing was stored, so
// this runs the schedule again.
pub fn each_update<E>(problem: Problem, choice: Choice, on_finish: fn(Rank, Update) fails E) {
  match choice {
    :deferred(_, reach) => _ = replay_plan(problem, reach, on_finish)
    :fixed(_, slots) => _ = replay_timetable(problem, slots, on_finish)
    :neither => {}
  }
}

pub fn Choice.run(self) -> read Processor? {
  match self {
    :deferred(run, _) | :fixed(run, _) => run
    :neither => none
  }
}

fn Deferred.leaves_at_least(self, free: Share) -> Bool {
  self is :valid(run, _, _) and run.free_share().is_at_least(free)
}

// Any reach that doesn't fail gives the same releases or miss. The order of trying them never
// depends on the window, so if one window is enough, a larger one is too.
fn defer(problem: Problem) -> Deferred {
  claim is_true_of(result, problem)

  longest = longest_lifetime(problem.sensors)
  likely = likely_reach(problem)
  if likely < longest
      and defer_with_reach(problem, likely) is some(found)
      and found is not :window_full {
    return found
  }

  if defer_with_reach(problem, full_reach) is some(found) and found is not :window_full {
    return found
  }

  // The window is tight, so look for the shortest reach that will do.
  var reach: Int = greatest_cost(problem.sensors)
  while reach < longest {
    if defer_with_reach(problem, reach) is some(found) { return found }
    reach *= 2
  }

  :window_full
}

// Long enough that planning seldom has to start again. It allows for a pile of costly updates, for
// a few updates of each sensor, and for a round's last updates, which all fall due together.
fn likely_reach(problem: Problem) -> Ticks {
  sensors = problem.sensors
  var reach = 64.0 * F64(greatest_cost(sensors)) + 4.0 * F64(sensors.size) / update_rate(sensors)
  if problem.ending is :repeats { reach += sensors.sum(sensor => F64(sensor.cost)) }
  reach.to_int_clamped(1, max_ticks)
}

// Returns none if the reach is too short.
fn defer_with_reach(problem: Problem, reach: Ticks) -> Deferred? {
  claim if result is some(found) { is_true_of(found, problem) } else { reach < full_reach }

  (outcome, run) = measure_plan(problem, reach)
  match outcome {
    :planned(most_held) => :valid(run: run, most_held: most_held, reach: reach)
    :missed(miss) => :missed(explain_miss(problem, reach, miss))
    :window_full => :window_full
    :overreached => none
  }
}

spec fn is_true_of(deferred: Deferred, problem: Problem) -> Bool {
  match deferred {
    :valid(run, _, _) =>
      is_valid_run(run, problem, problem.horizon) and is_all_deferred(run, problem)
    :missed(found) => is_true_conflict(found, problem)
    :window_full => problem.window < problem.horizon
  }
}

// Planning always comes to an end, and its schedule never fails the replay. These claims can't
// go on `replay_plan`, where they'd have to hold of printing a list too.
fn measure_plan(problem: Problem, reach: Ticks) -> (Outcome, Processor) {
  claim never panics
  claim terminates

  replay_plan(problem, reach, (_, _) => {})
}

fn replay_plan<E>(
  problem: Problem,
  reach: Ticks,
  on_finish: fn(Rank, Update) fails E,
) -> (Outcome, Processor) {
  claim if succeeds and result is (:planned(_), run) {
    is_valid_run(run, problem, problem.horizon) and is_all_deferred(run, problem)
  }

  claim if succeeds and result.0 is :window_full { problem.window < problem.horizon }
  claim if succeeds and result.0 is :overreached { reach < full_reach }

  var run = Processor.new(problem.sensors), bookings = Bookings.new(problem, reach)
  while bookings.next() is some(booking) {
    invariant bookings.planner.is_for(problem) and run.is_for(problem.sensors)
    invariant run.releases == releases_of(bookings.given) and is_at_last_release(run)
    decreases max_ticks + 1 - (run.releases.last()?.at else -1)

    prove booking.release == bookings.planner.handed_out[run.releases.size]
    run.run_until(booking.release.at, on_finish)
    proof ready_for_next_release(run, bookings.planner)
    run.start(booking.release.rank)
  }

  outcome = bookings.outcome()
  if outcome is not :planned(_) { return (outcome, run) }

  prove run.releases == bookings.planner.handed_out
  prove bookings.planner.needs_no_more() and bookings.planner.free.forgotten >= problem.horizon
  proof if run.releases.last() is some(last) { release_owns_its_tick(bookings.planner, last) }
  run.run_until(problem.horizon, on_finish)
  proof replay_is_valid(run, bookings.planner)
  (outcome, checked(run, problem, problem.horizon))
}

fn explain_miss(problem: Problem, reach: Ticks, miss: Miss) -> Conflict {
  claim is_true_conflict(result, problem)

  var observer = Observer.new(problem.sensors, miss), bookings = Bookings.new(problem, reach)
  while bookings.next() is some(booking) {
    invariant bookings.planner.is_for(problem)
    invariant is_observer_of(observer, miss, releases_of(bookings.given))
    invariant has_first_sensors(observer.run, bookings.planner)
      and has_first_sensors(observer.lead_in, bookings.planner)

    observer.see(booking.release)
  }

  if bookings.outcome() != :missed(miss) { panic("planning again didn't find the same miss") }
  conflict = observer.conflict()
  proof conflict_is_true(conflict, observer, bookings.planner, miss)
  conflict
}

// Whether each sensor's updates are as late as they can be, and it needs no more.
pub spec fn is_all_deferred(run: Processor, problem: Problem) -> Bool {
  run.readings.size == problem.sensors.size and every rank, sensor in problem.sensors {
    updates = run.readings[rank].history
    is_deferred(run.timeline, rank, sensor, updates, problem.horizon, problem.ending)
      and next_due(sensor, updates, problem.horizon, problem.ending) is none
  }
}

// Whether it describes the earliest miss in a plan for this problem. A Planner's own claims say
// that all its bookings are as late as they can be.
pub spec fn is_true_conflict(conflict: Conflict, problem: Problem) -> Bool {
  any planner: Planner {
    planner.sensors == problem.sensors
      and planner.horizon == problem.horizon
      and planner.ending == problem.ending
      and planner.is_true_miss(conflict.miss)
      and planner.is_earliest_miss(conflict.miss)
      and describes(conflict, planner)
  }
}

// Whether the competitors had the ticks that are given, and those are all that the update lacked.
pub spec fn describes(conflict: Conflict, planner: Planner) -> Bool {
  miss = conflict.miss
  (rank, from, until) = (miss.rank, miss.earliest, miss.due_by)
  in_the_way = planner.handed_out.filter(release => is_in_the_way(release, miss, until))
  rank < planner.booked.size
    and planner.free.forgotten >= until
    and until - from - conflict.competitors.sum(competitor => competitor.ticks) == miss.free_ticks
    and conflict.competitors.all_distinct(competitor => competitor.rank)
    and every competitor in conflict.competitors {
      competitor.rank < rank
        and competitor.ticks == planner.free.timeline.ticks_of(competitor.rank, from, until)
        and competitor.is_summary_of(
          under_way_at(planner.booked[competitor.rank], from),
          in_the_way,
          from,
        )
    }
}
