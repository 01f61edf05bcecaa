// Why an observer that joins a plan part of the way through sees what was booked.
part of conflict

spec fn is_observer_of(observer: Observer, miss: Miss, seen: [Release]) -> Bool {
  observer.miss == miss
    and observer.run.releases == seen.filter(release => is_in_the_way(release, miss, miss.due_by))
    and observer.lead_in.releases
      == seen.filter(release => is_in_the_way(release, miss, miss.earliest))
}

// The observer begins as the sensor's own update finishes, so nothing more urgent is under way.
proof fn span_starts_clear(planner: Planner, miss: Miss) {
  require planner.plan().has_miss(miss)
  claim miss.previous_finish <= miss.earliest <= miss.due_by
  claim miss.previous_finish == 0
    or planner.free.timeline.owner(miss.previous_finish - 1) == miss.rank
}

proof fn idle_before_first_release(run: Processor, from: Time) {
  require from <= run.now, every release in run.releases { release.at >= from }
  claim every tick in 0..from { run.timeline.owner(tick) == idle }

  prove every tick in 0..from { run.timeline.owner(tick) == idle } by {
    if run.timeline.owner(tick) != idle { runs_only_what_waits(run, tick) }
  }
}

// A processor that joins a plan at `from` gives each sensor the ticks that it has from then on.
proof fn uses_booked_ticks(run: Processor, planner: Planner, from: Time) {
  require is_replay_of(run, planner, from), from <= run.now

  spec plan = planner.free.timeline
  claim every rank, reading in run.readings {
    reading.ticks_used == plan.ticks_of(rank, from, run.now)
  }

  claim run.free_ticks == from + plan.ticks_left_for(run.readings.size, from, run.now)

  replay_runs_as_booked(run, planner, from, run.now)
  idle_before_first_release(run, from)
  all_ticks(run.timeline, idle, 0, from)
}

proof fn is_under_way_as_booked(run: Processor, planner: Planner, from: Time, rank: Rank) {
  require is_replay_of(run, planner, from), from <= run.now, rank < run.readings.size
  require every release in run.releases { release.at < run.now }
  claim run.readings[rank].under_way_since() == under_way_at(planner.booked[rank], run.now)

  (plan, booked, reading) = (planner.free.timeline, planner.booked[rank], run.readings[rank])
  finishes_as_booked(run, planner, from, rank)
  prove has_run(plan, rank, planner.sensors[rank], booked)
  if reading.ticks_needed > 0 {
    prove run.releases.has(Release { at: reading.next_sampled_at, rank })
  } else if booked.first_where(each => each.sampled_at < run.now < each.finished_at)
      is some(update) {
    start = update.sampled_at
    prove planner.is_booked(Release { at: start, rank })
    prove from <= start
    prove was_sampled_at(reading, start)
    prove is_true_record(reading, rank, run.timeline, run.now)
    done = reading.history.first_where(each => each.sampled_at == start) else never
    replay_runs_as_booked(run, planner, from, run.now)
    same_ticks(run.timeline, rank, plan, rank, start, done.finished_at)
    split_ticks(plan, rank, start, done.finished_at, update.finished_at)
  }
}

proof fn conflict_is_true(conflict: Conflict, observer: Observer, planner: Planner, miss: Miss) {
  require planner.has_come_to(:missed(miss)), is_observer_of(observer, miss, planner.handed_out)
  require has_first_sensors(observer.run, planner), observer.run.now == miss.due_by
  require has_first_sensors(observer.lead_in, planner), observer.lead_in.now == miss.earliest
  require conflict.is_summary_of(observer)
  claim describes(conflict, planner)

  (run, lead_in, plan) = (observer.run, observer.lead_in, planner.free.timeline)
  (start, from, until) = (miss.previous_finish, miss.earliest, miss.due_by)
  span_starts_clear(planner, miss)
  uses_booked_ticks(run, planner, start)
  uses_booked_ticks(lead_in, planner, start)
  prove every rank, reading in lead_in.readings {
    run.readings[rank].ticks_used - reading.ticks_used == plan.ticks_of(rank, from, until)
      and reading.under_way_since() == under_way_at(planner.booked[rank], from)
  } by {
    split_ticks(plan, rank, start, from, until)
    is_under_way_as_booked(lead_in, planner, start, rank)
  }
}
