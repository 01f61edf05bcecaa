// A preemptive processor that always runs the most urgent update that has been released. It knows
// nothing about how releases are chosen, so replaying a schedule here is an independent check.
import ./readings { LongTime, Reading, Update, is_fresh_in, is_kept_fresh }
import ./rounds { Ending, Share }
import ./sensors { Rank, Sensor, Time, max_ticks }
import ./timeline { Timeline, idle, is_during, is_in_order, all_ticks, split_ticks, same_ticks }

part proofs/processor

// The moment when a sensor is sampled and its update may begin.
pub data Release { at: Time, rank: Rank }

pub type Processor {
  pub readonly now: Time = 0,
  pub readonly free_ticks: Time = 0,
  pub readonly readings: List<Reading>,
  ready: Heap<Rank> = Heap(),

  // Every release that it was given, and what it did in each tick.
  pub readonly releases: ProofOnly<List<Release>> = proof_only([]),
  pub readonly timeline: ProofOnly<Timeline> = proof_only(Timeline.new()),
}
  claim @free_ticks + @readings.sum(reading => reading.ticks_used) == @now
  claim @free_ticks == @timeline.ticks_of(idle, 0, @now)
  claim every tick in 0..max_ticks {
    @timeline.owner(tick) == idle or (tick < @now and 0 <= @timeline.owner(tick) < @readings.size)
  }

  // Each reading's record is true to the timeline, and its samples are from the times of release.
  claim every rank, reading in @readings { is_true_record(reading, rank, @timeline, @now) }
  claim every release: Release {
    @releases.has(release)
      == (release.rank < @readings.size and was_sampled_at(@readings[release.rank], release.at))
  }

  claim @ready.size == @readings.count(reading => reading.ticks_needed > 0)
  claim is_heap(@ready.items(), is_more_urgent)
  claim every rank: Rank {
    @ready.items().count_of(rank) == Int(rank < @readings.size and @readings[rank].ticks_needed > 0)
  }

// Whether the sensor's updates ran when the reading says, in order of urgency, and at no other
// time.
pub spec fn is_true_record(reading: Reading, rank: Int, timeline: Timeline, now: Int) -> Bool {
  // When the update that's under way began, or `now` if there's none.
  since = if reading.ticks_needed > 0 { reading.next_sampled_at } else { now }
  since <= now
    and is_in_order(reading.history)
    and (every update in reading.history {
      update.finished_at <= since and timeline.ran(rank, reading.cost, update)
    })
    and (every tick in 0..since {
      if timeline.owner(tick) == rank { is_during(reading.history, tick) }
    })
    and timeline.is_held_for(rank, since, now)
    and (reading.ticks_needed == 0
      or timeline.ticks_of(rank, since, now) == reading.cost - reading.ticks_needed)
    and reading.ticks_used == timeline.ticks_of(rank, 0, now)
}

pub spec fn was_sampled_at(reading: Reading, time: Int) -> Bool {
  (reading.ticks_needed > 0 and reading.next_sampled_at == time)
    or any update in reading.history { update.sampled_at == time }
}

pub fn Processor.new(sensors: [Sensor]) -> Processor {
  claim result.now == 0 and result.releases.is_empty() and result.is_for(sensors)

  Processor { readings: sensors.map(sensor => Reading.new(sensor.lifetime, sensor.cost)) }
}

// Runs up to the release, and then starts its update. The sensor's previous one must have finished.
pub fn Processor.release<E>(edit self, release: Release, on_finish: fn(Rank, Update) fails E) {
  require @now <= release.at
  claim has_same_sensors(@readings, old @readings)
  claim if succeeds {
    @now == release.at and @releases == old @releases + [release]
  }

  @run_until(release.at, on_finish)
  @start(release.rank)
}

// Releases the sensor's update now.
pub inline fn Processor.start(edit self, rank: Rank) {
  claim @now == old @now and has_same_sensors(@readings, old @readings)
  claim @releases == old @releases + [Release { at: @now, rank }]

  @readings[rank].release(@now)
  @ready.push(rank, is_more_urgent)
  @releases = proof_only(@releases + [Release { at: @now, rank }])
}

pub fn Processor.run_until<E>(edit self, until: Time, on_finish: fn(Rank, Update) fails E) {
  require @now <= until
  claim if succeeds { @now == until }
  claim @releases == old @releases and has_same_sensors(@readings, old @readings)

  while @now < until {
    invariant @releases == old @releases and has_same_sensors(@readings, old @readings)

    rank = copy @ready.peek() else return @rest_until(until)
    @work_on(rank, min(@now + @readings[rank].ticks_needed, until))
    if @readings[rank].ticks_needed == 0 {
      on_finish(rank, Update { sampled_at: @readings[rank].next_sampled_at, finished_at: @now })
    }
  }
}

inline fn Processor.rest_until(edit self, until: Time) {
  proved require @now <= until and @ready.is_empty()
  claim @now == until and @releases == old @releases and identical(@readings, old @readings)

  @free_ticks += until - @now
  @now = until
}

inline fn Processor.work_on(edit self, rank: Rank, stop: Time) {
  proved require @ready.peek() == rank
  claim @now == stop and @releases == old @releases and has_same_sensors(@readings, old @readings)

  spec before = self
  proof first_is_most_urgent(self)
  @readings[rank].work(@now, stop)
  @timeline = proof_only(@timeline.given(rank, @now, stop))
  @now = stop
  if @readings[rank].ticks_needed == 0 { @ready.pop(is_more_urgent) }
  proof every_record_after_work(before, rank, stop, @readings[rank])
}

pub spec fn is_at_last_release(run: Processor) -> Bool {
  run.now == (run.releases.last()?.at else 0)
}

pub spec fn has_same_sensors(a: [Reading], b: [Reading]) -> Bool {
  a.size == b.size
    and every i in 0..a.size { a[i].lifetime == b[i].lifetime and a[i].cost == b[i].cost }
}

// Whether every reading has stayed within its lifetime, and no update is left unfinished.
pub fn Processor.is_valid(self) -> Bool {
  // Every update finished by the time that the previous sample expired.
  claim if result {
    every reading in @readings {
      every i in 1..reading.history.size {
        reading.history[i].finished_at <= reading.history[i - 1].sampled_at + reading.lifetime
      }
    }
  }

  // Whenever the controller looked after the first sample, there was a reading that it could trust.
  claim if result {
    every reading in @readings {
      reading.first_ready_at is some(ready_at)
        and ready_at <= reading.lifetime
        and every tick in ready_at..@now { is_fresh_in(reading.history, reading.lifetime, tick) }
    }
  }

  // The free time is exactly what the updates left.
  claim if result {
    @free_ticks == @now - @readings.sum(reading => reading.update_count * reading.cost)
  }

  // It refuses nothing that keeps the rules.
  claim result == every reading in @readings {
    reading.ticks_needed == 0 and is_kept_fresh(reading.history, reading.lifetime, @now)
  }

  @readings.all(reading => reading.ticks_needed == 0 and reading.was_fresh_until(@now))
}

// Whether the run is valid, and each last sample lasts until the next round replaces it.
pub fn Processor.can_repeat(self) -> Bool {
  claim result == every reading in @readings {
    reading.ticks_needed == 0
      and reading.history.first() is some(first)
      and is_kept_fresh(reading.history, reading.lifetime, @now + first.finished_at)
  }

  @is_valid()
    and @readings.all(reading => reading.was_fresh_until(reading.in_use_until(@now, :repeats)))
}

// The sensor's greatest age if the run ends now. For a round, it covers the join with the next.
pub fn Processor.greatest_age(self, rank: Rank, ending: Ending) -> LongTime {
  reading = @readings[rank]
  reading.greatest_age_by(reading.in_use_until(@now, ending))
}

pub fn Processor.free_share(self) -> Share {
  require @now > 0

  Share { ticks: @free_ticks, length: @now }
}

pub fn Processor.is_for(self, sensors: [Sensor]) -> Bool {
  claim result
    == (@readings.size == sensors.size and every rank, sensor in sensors {
      @readings[rank].lifetime == sensor.lifetime and @readings[rank].cost == sensor.cost
    })

  @readings.map(reading => (reading.lifetime, reading.cost))
    == sensors.map(sensor => (sensor.lifetime, sensor.cost))
}

// Whether the update had been released by this tick, and hadn't yet had its whole cost.
pub spec fn Processor.is_waiting(self, release: Release, tick: Int) -> Bool {
  @releases.has(release)
    and release.rank < @readings.size
    and release.at <= tick
    and @timeline.ticks_of(release.rank, release.at, tick) < @readings[release.rank].cost
}

// No tick is idle, or goes to a less urgent sensor, while an update is waiting.
pub proof fn runs_the_most_urgent(run: Processor, release: Release, tick: Time) {
  require run.is_waiting(release, tick), tick < run.now
  claim run.timeline.owner(tick) <= release.rank
}

// And a tick only goes to an update that's waiting.
pub proof fn runs_only_what_waits(run: Processor, tick: Time) {
  require tick < run.now, run.timeline.owner(tick) != idle

  spec rank = run.timeline.owner(tick)
  claim any release in run.releases { release.rank == rank and run.is_waiting(release, tick) }

  reading = run.readings[rank]
  under_way = Update { sampled_at: reading.next_sampled_at, finished_at: run.now }
  update =
    reading.history.first_where(each => each.sampled_at <= tick < each.finished_at) else under_way
  split_ticks(run.timeline, rank, update.sampled_at, tick, update.finished_at)
  prove run.is_waiting(Release { at: update.sampled_at, rank }, tick)
}

fn is_more_urgent(a: Rank, b: Rank) -> Bool { a < b }
