// Finds out which updates took the time that a sensor needed.
import ./processor { Processor, Release, has_same_sensors }
import ./sensors { Rank, Sensors, Time }

// A more urgent sensor, with its updates that ran in the interval and the ticks that they had
// there.
pub data Competitor { rank: Rank, updates: Int, first_release: Time, ticks: Time }

// The sensor's update had to run in `from..until`, where too few ticks were left.
pub data Conflict { rank: Rank, from: Time, until: Time, competitors: List<Competitor> }

pub fn Conflict.free_ticks(self) -> Int {
  claim result + @competitors.sum(competitor => competitor.ticks) == @until - @from

  @until - @from - @competitors.sum(competitor => competitor.ticks)
}

// The window keeps no past bookings, so the planner runs again and shows its releases to one of
// these. No more urgent update may be under way at `from`.
pub type Observer {
  pub readonly rank: Rank,
  pub readonly from: Time,
  pub readonly until: Time,
  pub readonly run: Processor,
  competitors: List<Competitor?>,
}
  claim @run.readings.size == @rank == @competitors.size
  claim every rank, seen in @competitors {
    if seen is some(competitor) {
      competitor.rank == rank and competitor.is_summary_of(@run.releases)
    } else {
      every release in @run.releases { release.rank != rank }
    }
  }

  claim every method {
    @rank == old @rank and @from == old @from and @until == old @until
  }
  claim every method { has_same_sensors(@run.readings, old @run.readings) }

// Whether it has the number of its sensor's releases in this list, and the time of the first.
pub spec fn Competitor.is_summary_of(self, releases: [Release]) -> Bool {
  @updates == releases.count(release => release.rank == @rank)
    and releases.first_where(release => release.rank == @rank)?.at == @first_release
}

pub spec fn is_in_the_way(release: Release, rank: Int, from: Int, until: Int) -> Bool {
  release.rank < rank and from <= release.at < until
}

pub fn Observer.new(sensors: Sensors, rank: Rank, from: Time, until: Time) -> Observer {
  claim result.rank == rank and result.from == from and result.until == until
  claim result.run.now == 0
    and result.run.releases.is_empty()
    and result.run.is_for(sensors[..rank])

  run = Processor.new(sensors[..rank])
  Observer { rank, from, until, run, competitors: List.filled(rank, none) }
}

pub fn Observer.see(edit self, release: Release) {
  claim if is_in_the_way(release, @rank, @from, @until) {
    @run.releases == old @run.releases + [release] and @run.now == release.at
  } else {
    identical(@run, old @run)
  }

  if release.rank >= @rank or not (@from <= release.at < @until) { return }

  @run.release(release, (_, _) => {})
  if edit @competitors[release.rank] is some(competitor) {
    competitor.updates += 1
  } else {
    @competitors[release.rank] = Competitor {
      rank: release.rank,
      updates: 1,
      first_release: release.at,
      ticks: 0,
    }
  }
}

// Runs to the end of the interval, and says what each competitor had of it.
pub fn Observer.conflict(edit self) -> Conflict {
  claim @run.now == @until and @run.releases == old @run.releases
  claim result.is_summary_of(self)

  @run.run_until(@until, (_, _) => {})

  var competitors = List<Competitor>()
  for rank, seen in @competitors {
    invariant competitors.sum(each => each.ticks)
      == @run.readings[..rank].sum(each => each.ticks_used)
    invariant competitors.all_distinct(each => each.rank)
    invariant every competitor in competitors {
      competitor.rank < rank
        and competitor.ticks == @run.readings[competitor.rank].ticks_used
        and competitor.is_summary_of(@run.releases)
    }

    if seen is some(competitor) {
      competitors.push(Competitor { ..competitor, ticks: @run.readings[rank].ticks_used })
    } else {
      proof unreleased_has_no_ticks(@run, rank)
    }
  }

  Conflict { rank: @rank, from: @from, until: @until, competitors }
}

// Whether the competitors are the observer's, and had all the ticks that its processor used.
pub spec fn Conflict.is_summary_of(self, observer: Observer) -> Bool {
  run = observer.run
  (@rank, @from, @until) == (observer.rank, observer.from, observer.until)
    and @competitors.sum(competitor => competitor.ticks) == run.now - run.free_ticks
    and @competitors.all_distinct(competitor => competitor.rank)
    and every competitor in @competitors {
      competitor.rank < run.readings.size
        and competitor.ticks == run.readings[competitor.rank].ticks_used
        and competitor.is_summary_of(run.releases)
    }
}

proof fn unreleased_has_no_ticks(run: Processor, rank: Rank) {
  require rank < run.readings.size, every release in run.releases { release.rank != rank }
  claim run.readings[rank].ticks_used == 0

  reading = run.readings[rank]
  prove not run.releases.has(Release { at: reading.next_sampled_at, rank })
  if reading.latest is some(update) {
    prove run.releases.has(Release { at: update.sampled_at, rank })
  }
}
