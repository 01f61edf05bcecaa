// Tries both methods, and chooses between them.
import ./conflict { is_true_conflict }
import ./deferred_replay { is_all_deferred }
import ./fixed_replay { is_fixed_run, measure_timetable, replay_timetable }
import ./periods { Fit, is_right }
import ./plans { is_earliest_miss }
import ./problems { Problem }
import ./processor { Processor }
import ./reach_search { Deferred, DeferredSchedule, defer }
import ./readings { Update }
import ./rounds { Share }
import ./sensors { Rank }
import ./timetable { Slot, run_length }

pub type Choice = deferred(DeferredSchedule) | fixed(run: Processor, slots: List<Slot>) | neither

// The choice, and what each method came to.
pub data Solution { choice: Choice, deferred: Deferred, fit: Fit }

pub fn solve(problem: Problem) -> Solution {
  // Whichever schedule is chosen has passed its replay, and a round holds across the join too.
  claim if result.choice.run() is some(run) {
    run.is_for(problem.sensors)
      and run.is_valid()
      and (problem.ending is :stops or run.can_repeat())
  }

  // Only a round of fixed periods has a length of its own.
  claim if result.choice is :deferred(chosen) { chosen.run.now == problem.horizon }
  claim if result.deferred is :valid(found) { found.run.now == problem.horizon }
  claim if result.choice is :fixed(run, slots) {
    run.now == run_length(slots, problem.horizon, problem.ending)
  }

  // In the replay of a deferred schedule, every update is as late as the more urgent ones allow.
  claim if result.deferred is :valid(found) { is_all_deferred(found.run, problem) }
  claim if result.choice is :deferred(chosen) { is_all_deferred(chosen.run, problem) }

  // Deferring gives up only if an update really has no room, or the window could be too short.
  claim if result.deferred is :missed(found) { is_true_conflict(found, problem) }
  claim if result.deferred is :window_full { problem.window < problem.horizon }

  // However far it had planned, and with whatever reach, planning in full finds no earlier miss.
  claim if result.deferred is :missed(found) {
    is_earliest_miss(found.miss, problem.sensors, problem.horizon, problem.ending)
  }

  // Fixed periods are a timetable, which holds for a run of any length.
  claim is_right(result.fit, problem.sensors, problem.horizon, problem.ending)
  claim if result.choice is :fixed(run, slots) { is_fixed_run(run, slots, problem) }

  // If a method worked, there's a schedule, and at least as great a share of it is free.
  claim if result.deferred is :valid(other) {
    result.choice.run() is some(run)
      and run.free_ticks * other.run.now >= other.run.free_ticks * run.now
  }

  claim if result.fit is :fits(_, free) {
    result.choice.run() is some(run) and run.free_ticks * free.length >= free.ticks * run.now
  }

  // A tie goes to deferring.
  claim if result.deferred is :valid(other) and result.choice is :fixed(run, _) {
    run.free_ticks * other.run.now > other.run.free_ticks * run.now
  }

  deferred = defer(problem)
  fit = periods.fit(problem.sensors, problem.horizon, problem.ending)
  if fit is :fits(slots, free) and not leaves_at_least(deferred, free) {
    run = measure_timetable(problem, slots, free)
    return Solution { choice: :fixed(run: run, slots: slots), deferred, fit }
  }

  choice: Choice = if deferred is :valid(found) { :deferred(found) } else { :neither }
  Solution { choice, deferred, fit }
}

// Passes each update of the chosen schedule to `on_finish`, as it finishes. Nothing was stored, so
// this runs the schedule again.
pub fn each_update<E>(problem: Problem, choice: Choice, on_finish: fn(Rank, Update) fails E) {
  match choice {
    :deferred(chosen) => chosen.replay(problem, on_finish)
    :fixed(_, slots) => _ = replay_timetable(problem, slots, on_finish)
    :neither => {}
  }
}

pub fn Choice.run(self) -> read Processor? {
  match self {
    :deferred(chosen) => chosen.run
    :fixed(run, _) => run
    :neither => none
  }
}

fn leaves_at_least(deferred: Deferred, free: Share) -> Bool {
  deferred is :valid(found) and found.run.free_share().is_at_least(free)
}
