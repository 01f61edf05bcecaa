// Why each round is like the first: nothing is under way as it starts, and it has the same
// releases.
part of repeated_runs

spec fn is_clear_at(run: Processor, time: Int) -> Bool {
  every release in run.releases { release.at >= time or not run.is_waiting(release, time) }
}

spec fn is_all_done(round: Processor) -> Bool {
  every reading in round.readings { reading.ticks_needed == 0 and reading.history.size > 0 }
}

// Whether a round starts at `start`, with no update left over from before.
spec fn has_round_at(run: Processor, round: Processor, start: Time) -> Bool {
  has_same_sensors(run.readings, round.readings)
    and is_all_done(round)
    and start + round.now <= run.now
    and is_clear_at(run, start)
    and every release: Release {
      if start <= release.at < start + round.now {
        run.releases.has(release)
          == round.releases.has(Release { at: release.at - start, rank: release.rank })
      }
    }
}

spec fn is_shifted(a: Timeline, b: Timeline, shift: Int, until: Int) -> Bool {
  every tick in 0..until { a.owner(shift + tick) == b.owner(tick) }
}

spec fn is_copy(later: Update, update: Update, shift: Int) -> Bool {
  later.sampled_at == shift + update.sampled_at and later.finished_at == shift + update.finished_at
}

spec fn age_in_round(round: Processor, rank: Int, i: Int) -> Int {
  reading = round.readings.get(rank) else return 0
  age_reached(reading.history, i, reading.in_use_until(round.now, :repeats))
}

proof fn shifted_ticks(a: Timeline, b: Timeline, shift: Int, owner: Int, from: Int, until: Int) {
  require 0 <= from, is_shifted(a, b, shift, until)
  decreases until - from
  claim a.ticks_of(owner, shift + from, shift + until) == b.ticks_of(owner, from, until)

  if from < until { shifted_ticks(a, b, shift, owner, from, until - 1) }
}

// The same updates are waiting in both, so the same one runs.
proof fn same_owner(run: Processor, round: Processor, start: Time, tick: Time) {
  require has_round_at(run, round, start), tick < round.now
  require is_shifted(run.timeline, round.timeline, start, tick)
  claim run.timeline.owner(start + tick) == round.timeline.owner(tick)

  (in_run, in_round) = (run.timeline.owner(start + tick), round.timeline.owner(tick))
  if in_round != idle {
    runs_only_what_waits(round, tick)
    release = round.releases.first_where(
      each => each.rank == in_round and round.is_waiting(each, tick)
    ) else never
    shifted_ticks(run.timeline, round.timeline, start, in_round, release.at, tick)
    runs_the_most_urgent(run, Release { at: start + release.at, rank: release.rank }, start + tick)
  }

  if in_run != idle {
    runs_only_what_waits(run, start + tick)
    release = run.releases.first_where(
      each => each.rank == in_run and run.is_waiting(each, start + tick)
    ) else never
    if release.at < start {
      split_ticks(run.timeline, in_run, release.at, start, start + tick)
    }

    shifted_ticks(run.timeline, round.timeline, start, in_run, release.at - start, tick)
    runs_the_most_urgent(round, Release { at: release.at - start, rank: release.rank }, tick)
  }
}

proof fn same_owners(run: Processor, round: Processor, start: Time, until: Time) {
  require has_round_at(run, round, start), until <= round.now
  decreases until
  claim is_shifted(run.timeline, round.timeline, start, until)

  if until > 0 {
    same_owners(run, round, start, until - 1)
    same_owner(run, round, start, until - 1)
  }
}

// A finished update was released, and had its whole cost.
proof fn had_its_whole_cost(run: Processor, rank: Rank, i: Int) {
  require rank < run.readings.size, 0 <= i < run.readings[rank].history.size

  spec update = run.readings[rank].history[i]
  claim run.releases.has(Release { at: update.sampled_at, rank })
  claim update.finished_at <= run.now and run.timeline.ran(rank, run.readings[rank].cost, update)
}

proof fn ends_with_its_round(run: Processor, round: Processor, start: Time, release: Release) {
  require has_round_at(run, round, start), run.releases.has(release)
  require release.at < start + round.now
  claim not run.is_waiting(release, start + round.now)

  (at, rank) = (release.at - start, release.rank)
  if release.at < start {
    split_ticks(run.timeline, rank, release.at, start, start + round.now)
  } else {
    history = round.readings[rank].history
    i = history.find_where(update => update.sampled_at == at) else never
    had_its_whole_cost(round, rank, i)
    split_ticks(round.timeline, rank, at, history[i].finished_at, round.now)
    same_owners(run, round, start, round.now)
    shifted_ticks(run.timeline, round.timeline, start, rank, at, round.now)
  }
}

proof fn starts_clear(run: Processor, round: Processor, count: Int, n: Int) {
  require is_all_done(round), is_repetition(run, round, count), 0 <= n <= count
  decreases n
  claim is_clear_at(run, n * round.now)

  if n > 0 {
    start = (n - 1) * round.now
    starts_clear(run, round, count, n - 1)
    prove every release in run.releases {
      if release.at < start + round.now { not run.is_waiting(release, start + round.now) }
    } by {
      ends_with_its_round(run, round, start, release)
    }
  }
}

proof fn nth_round(run: Processor, round: Processor, count: Int, n: Int) {
  require is_all_done(round), is_repetition(run, round, count), 0 <= n < count
  claim 0 <= n * round.now <= run.now and has_round_at(run, round, n * round.now)

  starts_clear(run, round, count, n)
}

proof fn nothing_is_under_way(run: Processor, rank: Rank) {
  require rank < run.readings.size, is_clear_at(run, run.now)
  require every release in run.releases { release.at < run.now }
  claim run.readings[rank].ticks_needed == 0

  prove not run.is_waiting(Release { at: run.readings[rank].next_sampled_at, rank }, run.now)
}

// An update that was released and has had its whole cost is on record.
proof fn is_recorded(run: Processor, rank: Rank, update: Update) {
  require run.releases.has(Release { at: update.sampled_at, rank }), rank < run.readings.size
  require update.sampled_at < update.finished_at <= run.now
  require run.timeline.owner(update.finished_at - 1) == rank
  require run.timeline.ticks_of(rank, update.sampled_at, update.finished_at)
    == run.readings[rank].cost
  claim run.readings[rank].history.has(update)

  (reading, at, finish) = (run.readings[rank], update.sampled_at, update.finished_at)
  prove is_true_record(reading, rank, run.timeline, run.now)
  if reading.history.first_where(each => each.sampled_at == at) is some(found) {
    (sooner, later) = (min(finish, found.finished_at), max(finish, found.finished_at))
    split_ticks(run.timeline, rank, at, sooner, later)
  }
}

proof fn update_recurs(run: Processor, round: Processor, start: Time, rank: Rank, i: Int) {
  require has_round_at(run, round, start), rank < round.readings.size
  require 0 <= i < round.readings[rank].history.size

  spec update = round.readings[rank].history[i]
  claim any later in run.readings[rank].history { is_copy(later, update, start) }

  (at, finish) = (update.sampled_at, update.finished_at)
  had_its_whole_cost(round, rank, i)
  same_owners(run, round, start, round.now)
  shifted_ticks(run.timeline, round.timeline, start, rank, at, finish)
  is_recorded(run, rank, Update { sampled_at: start + at, finished_at: start + finish })
}

proof fn update_is_a_copy(run: Processor, round: Processor, start: Time, rank: Rank, j: Int) {
  require has_round_at(run, round, start), rank < run.readings.size
  require 0 <= j < run.readings[rank].history.size

  spec later = run.readings[rank].history[j]

  require start <= later.sampled_at < start + round.now

  claim any update in round.readings[rank].history { is_copy(later, update, start) }

  at = later.sampled_at - start
  had_its_whole_cost(run, rank, j)
  i = round.readings[rank].history.find_where(update => update.sampled_at == at) else never
  update_recurs(run, round, start, rank, i)
  updates_are_in_order(run, rank)
}

proof fn updates_are_in_order(run: Processor, rank: Rank) {
  require rank < run.readings.size

  spec history = run.readings[rank].history
  claim timeline.is_in_order(history)
  claim every update in history { update.sampled_at < update.finished_at <= run.now }
}

// A sample is replaced no later than its original is.
proof fn sample_is_no_older(run: Processor, round: Processor, start: Time, rank: Rank, j: Int) {
  require has_round_at(run, round, start), rank < run.readings.size
  require start + round.now == run.now or has_round_at(run, round, start + round.now)

  spec history = run.readings[rank].history

  require 0 <= j < history.size, start <= history[j].sampled_at < start + round.now

  claim age_reached(history, j, run.now) <= round.greatest_age(rank, :repeats)

  updates = round.readings[rank].history
  updates_are_in_order(run, rank)
  update_is_a_copy(run, round, start, rank, j)
  i = updates.find_where(update => is_copy(history[j], update, start)) else never
  if i + 1 < updates.size {
    update_recurs(run, round, start, rank, i + 1)
  } else if start + round.now < run.now {
    update_recurs(run, round, start + round.now, rank, 0)
  }
}

proof fn round_of_time(run: Processor, round: Processor, count: Int, time: Time) {
  require is_all_done(round), is_repetition(run, round, count), time < run.now

  spec start = time / round.now * round.now
  claim 0 <= start <= time < start + round.now and has_round_at(run, round, start)
  claim start + round.now == run.now or has_round_at(run, round, start + round.now)

  n = time / round.now
  nth_round(run, round, count, n)
}

proof fn is_never_older(run: Processor, round: Processor, count: Int, rank: Rank) {
  require is_all_done(round), is_repetition(run, round, count), rank < run.readings.size

  spec history = run.readings[rank].history
  claim every j in 0..history.size {
    age_reached(history, j, run.now) <= round.greatest_age(rank, :repeats)
  } by {
    time = history[j].sampled_at
    round_of_time(run, round, count, time)
    sample_is_no_older(run, round, time / round.now * round.now, rank, j)
  }
}

// In the first round, a sample is replaced no sooner than its original is.
proof fn gets_as_old(run: Processor, round: Processor, count: Int, rank: Rank, i: Int) {
  require is_all_done(round), is_repetition(run, round, count), count >= 2
  require rank < round.readings.size, 0 <= i < round.readings[rank].history.size
  claim age_in_round(round, rank, i) <= run.greatest_age(rank, :stops)

  (history, updates) = (run.readings[rank].history, round.readings[rank].history)
  updates_are_in_order(run, rank)
  nth_round(run, round, count, 1)
  update_recurs(run, round, 0, rank, i)
  j = history.find_where(later => is_copy(later, updates[i], 0)) else never
  if j + 1 < history.size and history[j + 1].sampled_at < round.now {
    update_is_a_copy(run, round, 0, rank, j + 1)
  } else if j + 1 < history.size and history[j + 1].sampled_at < 2 * round.now {
    update_is_a_copy(run, round, round.now, rank, j + 1)
  }
}
