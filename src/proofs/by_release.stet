// Why the finishes that are worked out ahead are the ones that the replay came to.
part of by_release

spec fn is_part_of(listed: [Booking], run: Processor) -> Bool {
  is_rising(releases_of(listed)) and every booking in listed { has_finished(run, booking) }
}

// A release has only one finish, so a list that has every release has every update.
proof fn is_whole(listed: [Booking], run: Processor) {
  require is_part_of(listed, run)
  require every booking: Booking {
    if has_finished(run, booking) and run.releases.has(booking.release) {
      releases_of(listed).has(booking.release)
    }
  }

  claim is_list_of(listed, run)

  prove every booking: Booking {
    if has_finished(run, booking) { listed.has(booking) }
  } by {
    if has_finished(run, booking) {
      twin = listed.first_where(each => each.release == booking.release) else never
      prove has_finished(run, twin)
    }
  }
}

proof fn comes_next(
  listed: [Booking],
  next: Booking,
  run: Processor,
  slots: [Slot],
  problem: Problem,
) {
  require is_fixed_run(run, slots, problem), is_part_of(listed, run)
  require run.releases.has(next.release), not releases_of(listed).has(next.release)
  require next.release.at >= (releases_of(listed).last()?.at else 0)
  require fixed_finish(run, slots, next.release) == next.finish
  claim is_part_of(listed + [next], run)

  (at, rank) = (next.release.at, next.release.rank)
  reading = run.readings[rank]
  update = reading.history.first_where(each => each.sampled_at == at) else never
  last = reading.latest else never
  if last.sampled_at != at and reading.previous is some(previous) and previous.sampled_at != at {
    later = Release { at: last.sampled_at, rank }
    prove run.releases.has(Release { at: previous.sampled_at, rank }) and run.releases.has(later)
    prove at < previous.sampled_at < last.sampled_at
    takes_its_whole_slot(run, slots, problem.sensors, problem.ending, rank, update, later)
  }

  prove next.update() == update
  if listed.last() is some(previous) {
    is_released_alone(slots, problem.sensors, previous.release, next.release)
    prove previous.release.at < at
  }
}

// Planning again gives the updates that were replayed, since the rules allow no others.
proof fn plan_is_list_of(listed: [Booking], run: Processor, planner: Planner, problem: Problem) {
  require is_all_deferred(run, problem), planner.is_for(problem)
  require planner.needs_no_more(), planner.free.forgotten >= planner.horizon
  require releases_of(listed) == planner.handed_out
  require every booking in listed { planner.has_booked(booking) }
  claim is_list_of(listed, run)

  same_plan(plan_of(run, problem), planner.plan(), problem.sensors.size)
  prove every rank, reading in run.readings { reading.history == planner.booked[rank] }
  prove every booking: Booking {
    if has_finished(run, booking) { releases_of(listed).has(booking.release) }
  } by {
    if has_finished(run, booking) { release_owns_its_tick(planner, booking.release) }
  }

  is_whole(listed, run)
}

spec fn plan_of(run: Processor, problem: Problem) -> Plan {
  Plan {
    sensors: problem.sensors,
    horizon: problem.horizon,
    ending: problem.ending,
    timeline: run.timeline,
    updates: run.readings.map(reading => reading.history),
  }
}

proof fn same_plan(a: Plan, b: Plan, count: Rank) {
  require a.is_whole(), b.is_whole(), b.is_for(a.sensors, a.horizon, a.ending)
  require count <= a.sensors.size,
    every rank in 0..count { a.due(rank) is none and b.due(rank) is none }
  decreases count
  claim agree(a, b, count, max_ticks)
    and every rank in 0..count { a.updates[rank] == b.updates[rank] }

  if count > 0 {
    rank = count - 1
    same_plan(a, b, rank)

    // Each plan begins with all of the other's updates.
    agree_where_done(a, b, rank, max_ticks, max_ticks)
    agree_where_done(b, a, rank, max_ticks, max_ticks)
  }
}
