// Why the finishes that are worked out ahead are the ones that the replay came to.
part of by_release

spec fn is_part_of(listed: [Booking], run: Processor) -> Bool {
  is_rising(releases_of(listed)) and every booking in listed { has_finished(run, booking) }
}

// A release has only one finish, so a list that has every release has every update.
proof fn is_whole(listed: [Booking], run: Processor) {
  require is_part_of(listed, run),
    every release in run.releases { releases_of(listed).has(release) }
  claim is_list_of(listed, run)

  prove every booking: Booking {
    if has_finished(run, booking) { listed.has(booking) }
  } by {
    rank = booking.release.rank
    if has_finished(run, booking) {
      prove was_sampled_at(run.readings[rank], booking.release.at)
      prove run.releases.has(booking.release)
      twin = listed.first_where(each => each.release == booking.release) else never
      prove is_true_record(run.readings[rank], rank, run.timeline, run.now)
      prove has_finished(run, twin)
      prove twin.update() == booking.update()
    }
  }
}

proof fn comes_next(
  listed: [Booking],
  next: Booking,
  run: Processor,
  slots: [Slot],
  problem: Problem,
) {
  require is_fixed_run(run, slots, problem), is_part_of(listed, run)
  require run.releases.has(next.release), not releases_of(listed).has(next.release)
  require next.release.at >= (releases_of(listed).last()?.at else 0)
  require fixed_finish(run, slots, next.release) == next.finish
  claim is_part_of(listed + [next], run)

  (at, rank) = (next.release.at, next.release.rank)
  reading = run.readings[rank]
  prove was_sampled_at(reading, at)
  prove is_true_record(reading, rank, run.timeline, run.now)
  update = reading.history.first_where(each => each.sampled_at == at) else never
  last = reading.latest else never
  if last.sampled_at != at {
    later = Release { at: last.sampled_at, rank }
    prove was_sampled_at(reading, later.at)
    takes_its_whole_slot(run, slots, problem.sensors, problem.ending, rank, update, later)
  }

  prove next.update() == update
  if listed.last() is some(previous) {
    prove was_sampled_at(run.readings[previous.release.rank], previous.release.at)
    prove run.releases.has(previous.release)
    is_released_alone(slots, problem.sensors, previous.release, next.release)
    prove previous.release.at < at
  }
}
