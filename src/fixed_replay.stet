// Runs a timetable's releases on the processor.
import ./fixed_releases { FixedReleases }
import ./fixed_runs { follows, has_needed_releases, is_ready_on_time, stays_fresh }
import ./periods { is_right }
import ./problems { Problem, checked, is_valid_run }
import ./processor { Processor, is_at_last_release }
import ./readings { Update }
import ./rounds { Share }
import ./sensors { Rank }
import ./timetable { Slot, is_timetable, needed_ticks, run_length }

// Fixed periods that fit never fail the replay, and leave the time that was worked out for them.
pub fn measure_timetable(problem: Problem, slots: List<Slot>, free: Share) -> Processor {
  proved require is_right(
    :fits(slots: slots, free: free),
    problem.sensors,
    problem.horizon,
    problem.ending,
  )
  claim never panics
  claim is_valid_run(result, problem, free.length) and follows(result, slots, problem.sensors)
  claim has_needed_releases(result, slots, problem.sensors, problem.ending)
  claim result.free_ticks == free.ticks

  prove is_timetable(slots, problem.sensors)
  run = replay_timetable(problem, slots, (_, _) => {})
  if run.free_ticks != free.ticks { panic("the fixed periods' free time was miscounted") }
  run
}

pub fn replay_timetable<E>(
  problem: Problem,
  slots: [Slot],
  on_finish: fn(Rank, Update) fails E,
) -> Processor {
  spec is_sound = is_timetable(slots, problem.sensors)
  claim if succeeds {
    is_valid_run(result, problem, run_length(slots, problem.horizon, problem.ending))
  }

  claim if succeeds and is_sound {
    follows(result, slots, problem.sensors)
      and has_needed_releases(result, slots, problem.sensors, problem.ending)
      and result.free_ticks
        == result.now - needed_ticks(slots, problem.sensors, result.now, problem.ending)
  }

  length = periods.length_of(slots, problem.horizon, problem.ending)
  var run = Processor.new(problem.sensors)
  var releases = FixedReleases.new(problem.sensors, slots, length, problem.ending)
  while releases.next() is some(release) {
    invariant releases.sensors == problem.sensors and releases.slots == slots
    invariant releases.horizon == length and releases.ending == problem.ending
    invariant run.is_for(problem.sensors)
    invariant run.releases == releases.handed_out and is_at_last_release(run)

    run.run_until(release.at, on_finish)
    proof if is_sound { is_ready_on_time(run, slots, problem.sensors, release) }
    run.start(release.rank)
  }

  run.run_until(length, on_finish)
  proof if is_sound { stays_fresh(run, slots, problem.sensors, problem.ending) }
  checked(run, problem, length)
}

// Whether the processor ran all that the timetable needs, and finished it.
pub spec fn is_fixed_run(run: Processor, slots: [Slot], problem: Problem) -> Bool {
  follows(run, slots, problem.sensors)
    and has_needed_releases(run, slots, problem.sensors, problem.ending)
    and every reading in run.readings { reading.ticks_needed == 0 }
}
