// What the processor does with a table's releases, round after round. This is all proof.
import ./processor {
  Processor, Release, has_same_sensors, is_true_record, runs_only_what_waits, runs_the_most_urgent,
}
import ./readings { Update, age_reached, is_kept_fresh }
import ./sensors { Rank, Time }
import ./timeline { Timeline, idle, split_ticks }

part proofs/repeated_runs

// Whether `run` was given the round's releases, and no others, in each of `count` rounds.
pub spec fn is_repetition(run: Processor, round: Processor, count: Int) -> Bool {
  has_same_sensors(run.readings, round.readings)
    and round.now > 0
    and run.now == count * round.now
    and every release: Release {
      run.releases.has(release)
        == (release.at < run.now
          and round.releases.has(Release { at: release.at % round.now, rank: release.rank }))
    }
}

// However many times a round is replayed, no reading goes stale.
pub proof fn never_goes_stale(run: Processor, round: Processor, count: Int) {
  require round.can_repeat(), is_repetition(run, round, count), count >= 1
  claim run.is_valid()

  starts_clear(run, round, count, count)
  prove every rank, reading in run.readings {
    reading.ticks_needed == 0 and is_kept_fresh(reading.history, reading.lifetime, run.now)
  } by {
    nothing_is_under_way(run, rank)

    // Its first sample is ready as soon as the round's is.
    nth_round(run, round, count, 0)
    update_recurs(run, round, 0, rank, 0)
    is_never_older(run, round, count, rank)
  }
}

// Once there has been a join, a reading's greatest age is exactly what was measured of one round.
pub proof fn has_the_same_age(run: Processor, round: Processor, count: Int, rank: Rank) {
  require round.can_repeat(), is_repetition(run, round, count), count >= 2
  require rank < round.readings.size
  claim run.greatest_age(rank, :stops) == round.greatest_age(rank, :repeats)

  is_never_older(run, round, count, rank)
  prove every i in 0..round.readings[rank].history.size {
    age_in_round(round, rank, i) <= run.greatest_age(rank, :stops)
  } by {
    gets_as_old(run, round, count, rank, i)
  }
}

// Every round leaves exactly the free ticks that were measured of one.
pub proof fn leaves_the_same_ticks(run: Processor, round: Processor, count: Int, n: Int) {
  require round.can_repeat(), is_repetition(run, round, count), 0 <= n < count
  claim run.timeline.ticks_of(idle, n * round.now, n * round.now + round.now) == round.free_ticks

  nth_round(run, round, count, n)
  same_owners(run, round, n * round.now, round.now)

  // Each tick has the same owner, so as many are idle.
  shifted_ticks(run.timeline, round.timeline, n * round.now, idle, 0, round.now)
}
