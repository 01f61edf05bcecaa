// Why each step of the processor keeps its records true.
part of processor

proof fn first_is_most_urgent(run: Processor) {
  claim if run.ready.peek() is some(first) {
    first < run.readings.size
      and run.readings[first].ticks_needed > 0
      and every rank in 0..first { run.readings[rank].ticks_needed == 0 }
  }
}

// A reading's record stays true while others run, as long as they don't keep it waiting unfairly.
proof fn record_after_waiting(
  reading: Reading,
  rank: Int,
  before: Timeline,
  now: Time,
  after: Timeline,
  until: Time,
) {
  require is_true_record(reading, rank, before, now), now <= until
  require every tick in 0..now { after.owner(tick) == before.owner(tick) }
  require every tick in now..until { after.owner(tick) != rank }
  require reading.ticks_needed == 0 or after.is_held_for(rank, now, until)
  claim is_true_record(reading, rank, after, until)

  since = if reading.ticks_needed > 0 { reading.next_sampled_at } else { now }
  split_ticks(after, rank, since, now, until)
  prove every update in reading.history { after.ran(rank, reading.cost, update) }
}

proof fn record_after_work(
  reading: Reading,
  rank: Rank,
  before: Timeline,
  now: Time,
  stop: Time,
  worked: Reading,
) {
  require is_true_record(reading, rank, before, now), has_worked(reading, now, stop, worked)
  require every tick in now..stop { before.owner(tick) == idle }
  claim is_true_record(worked, rank, before.given(rank, now, stop), stop)

  after = before.given(rank, now, stop)
  all_ticks(after, rank, now, stop)
  split_ticks(after, rank, 0, now, stop)
  split_ticks(after, rank, reading.next_sampled_at, now, stop)
}

spec fn has_worked(reading: Reading, now: Time, stop: Time, worked: Reading) -> Bool {
  now < stop
    and worked.cost == reading.cost
    and worked.ticks_needed == reading.ticks_needed - (stop - now)
    and worked.ticks_used == reading.ticks_used + (stop - now)
    and worked.next_sampled_at == reading.next_sampled_at
    and worked.history
      == if worked.ticks_needed > 0 {
        reading.history
      } else {
        reading.history + [Update { sampled_at: reading.next_sampled_at, finished_at: stop }]
      }
}

proof fn every_record_after_work(run: Processor, rank: Rank, stop: Time, worked: Reading) {
  require rank < run.readings.size, has_worked(run.readings[rank], run.now, stop, worked)
  require every urgent in 0..rank { run.readings[urgent].ticks_needed == 0 }

  spec after = run.timeline.given(rank, run.now, stop)
  claim is_true_record(worked, rank, after, stop)
  claim every other, reading in run.readings {
    if other != rank { is_true_record(reading, other, after, stop) }
  }

  claim after.ticks_of(idle, 0, stop) == run.free_ticks

  record_after_work(run.readings[rank], rank, run.timeline, run.now, stop, worked)
  prove every other, reading in run.readings {
    if other != rank { is_true_record(reading, other, after, stop) }
  } by {
    record_after_waiting(reading, other, run.timeline, run.now, after, stop)
  }
}
