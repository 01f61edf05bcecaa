// Why the finishes that are worked out ahead are the ones that the replay came to.
part of by_release

spec fn is_part_of(listed: [Booking], run: Processor) -> Bool {
  is_rising(releases_of(listed)) and every booking in listed { has_finished(run, booking) }
}

// A release has only one finish, so a list that has every release has every update.
proof fn is_whole(listed: [Booking], run: Processor) {
  require is_part_of(listed, run)
  require every booking: Booking {
    if has_finished(run, booking) and run.releases.has(booking.release) {
      releases_of(listed).has(booking.release)
    }
  }

  claim is_list_of(listed, run)

  prove every booking: Booking {
    if has_finished(run, booking) { listed.has(booking) }
  } by {
    if has_finished(run, booking) {
      twin = listed.first_where(each => each.release == booking.release) else never
      prove has_finished(run, twin)
    }
  }
}

proof fn comes_next(
  listed: [Booking],
  next: Booking,
  run: Processor,
  slots: [Slot],
  problem: Problem,
) {
  require is_fixed_run(run, slots, problem), is_part_of(listed, run)
  require run.releases.has(next.release), not releases_of(listed).has(next.release)
  require next.release.at >= (releases_of(listed).last()?.at else 0)
  require fixed_finish(run, slots, next.release) == next.finish
  claim is_part_of(listed + [next], run)

  (at, rank) = (next.release.at, next.release.rank)
  reading = run.readings[rank]
  update = reading.history.first_where(each => each.sampled_at == at) else never
  last = reading.latest else never
  if last.sampled_at != at and reading.previous is some(previous) and previous.sampled_at != at {
    later = Release { at: last.sampled_at, rank }
    prove run.releases.has(Release { at: previous.sampled_at, rank }) and run.releases.has(later)
    prove at < previous.sampled_at < last.sampled_at
    takes_its_whole_slot(run, slots, problem.sensors, problem.ending, rank, update, later)
  }

  prove next.update() == update
  if listed.last() is some(previous) {
    is_released_alone(slots, problem.sensors, previous.release, next.release)
    prove previous.release.at < at
  }
}

// Planning again gives the updates that were replayed, since the rules allow no others.
proof fn plan_is_list_of(listed: [Booking], run: Processor, planner: Planner, problem: Problem) {
  require is_all_deferred(run, problem), planner.is_for(problem)
  require planner.needs_no_more(), planner.free.forgotten >= planner.horizon
  require releases_of(listed) == planner.handed_out
  require every booking in listed { planner.has_booked(booking) }
  claim is_list_of(listed, run)

  same_plan(run, planner, problem, problem.sensors.size)
  prove every booking: Booking {
    if has_finished(run, booking) { releases_of(listed).has(booking.release) }
  } by {
    if has_finished(run, booking) { release_owns_its_tick(planner, booking.release) }
  }

  is_whole(listed, run)
}

// Whether the sensors that are more urgent than `rank` have the same ticks between them in both.
spec fn leaves_the_same(a: Timeline, b: Timeline, rank: Int) -> Bool {
  every tick in 0..max_ticks { (a.owner(tick) < rank) == (b.owner(tick) < rank) }
}

proof fn same_plan(run: Processor, planner: Planner, problem: Problem, count: Rank) {
  require is_all_deferred(run, problem), planner.is_for(problem), planner.needs_no_more()
  require count <= problem.sensors.size
  decreases count
  claim every rank in 0..count { run.readings[rank].history == planner.booked[rank] }
  claim leaves_the_same(run.timeline, planner.free.timeline, count)

  if count > 0 {
    rank = count - 1
    same_plan(run, planner, problem, rank)
    same_updates(
      run.timeline,
      planner.free.timeline,
      rank,
      problem.sensors[rank],
      run.readings[rank].history,
      planner.booked[rank],
      problem.horizon,
      problem.ending,
    )
  }
}

proof fn same_updates(
  a: Timeline,
  b: Timeline,
  rank: Rank,
  sensor: Sensor,
  in_a: [Update],
  in_b: [Update],
  horizon: Ticks,
  ending: Ending,
) {
  require leaves_the_same(a, b, rank)
  require is_deferred(a, rank, sensor, in_a, horizon, ending),
    next_due(sensor, in_a, horizon, ending) is none
  require is_deferred(b, rank, sensor, in_b, horizon, ending),
    next_due(sensor, in_b, horizon, ending) is none
  claim in_a == in_b and leaves_the_same(a, b, rank + 1)

  same_first_updates(a, b, rank, sensor, in_a, in_b, horizon, ending, min(in_a.size, in_b.size))
  prove in_a == in_b
}

proof fn same_first_updates(
  a: Timeline,
  b: Timeline,
  rank: Rank,
  sensor: Sensor,
  in_a: [Update],
  in_b: [Update],
  horizon: Ticks,
  ending: Ending,
  count: Int,
) {
  require leaves_the_same(a, b, rank), 0 <= count <= min(in_a.size, in_b.size)
  require is_deferred(a, rank, sensor, in_a, horizon, ending)
  require is_deferred(b, rank, sensor, in_b, horizon, ending)
  decreases count
  claim every i in 0..count { in_a[i] == in_b[i] }

  if count > 0 {
    (x, y) = (in_a[count - 1], in_b[count - 1])
    same_first_updates(a, b, rank, sensor, in_a, in_b, horizon, ending, count - 1)

    // First updates begin together, and later ones finish together.
    prove if count == 1 { x.sampled_at == y.sampled_at } else { x.finished_at == y.finished_at }
    if x.sampled_at <= y.sampled_at and y.finished_at <= x.finished_at {
      same_span(a, b, rank, sensor.cost, x, y)
    } else {
      same_span(b, a, rank, sensor.cost, y, x)
    }
  }
}

// The inner update has the whole cost, which leaves no tick for the outer one to be longer by.
proof fn same_span(a: Timeline, b: Timeline, rank: Rank, cost: Int, outer: Update, inner: Update) {
  require leaves_the_same(a, b, rank), a.ran(rank, cost, outer), b.ran(rank, cost, inner)
  require a.owner(outer.sampled_at) == rank
  require outer.sampled_at <= inner.sampled_at, inner.finished_at <= outer.finished_at
  claim outer == inner

  split_ticks(a, rank, inner.sampled_at, inner.finished_at, outer.finished_at)
  no_ticks(a, rank, outer.sampled_at, inner.sampled_at)
}
