// Finds out which updates took the time that a sensor needed.
import ./misses { Miss }
import ./processor { Processor, Release, has_same_sensors }
import ./sensors { Rank, Sensors, Ticks, Time }

// A more urgent sensor, with its updates that ran in the span and the ticks that they had
// there.
pub data Competitor { rank: Rank, updates: Int, first_release: Time, ticks: Time }

// A miss, and the sensors that had the rest of its span.
pub data Conflict { miss: Miss, competitors: List<Competitor> }

// The window keeps no past bookings, so the planner runs again and shows its releases to one of
// these.
pub type Observer {
  pub readonly miss: Miss,

  // Both start as the sensor's previous update finishes, when no more urgent one is under way.
  // `run` stops where the miss's span ends, and `lead_in` where it begins.
  pub readonly run: Processor,
  pub readonly lead_in: Processor,

  // These count only the releases within the span.
  competitors: List<Competitor?>,
}
  claim @run.readings.size == @lead_in.readings.size == @miss.rank == @competitors.size
  claim every rank, seen in @competitors {
    if seen is some(competitor) {
      competitor.rank == rank and competitor.is_summary_of(none, @run.releases, @miss.earliest)
    } else {
      every release in @run.releases { release.rank != rank or release.at < @miss.earliest }
    }
  }

  claim every method { @miss == old @miss }
  claim every method { has_same_sensors(@lead_in.readings, old @lead_in.readings) }
  claim every method { has_same_sensors(@run.readings, old @run.readings) }

// Whether it has the number of its sensor's updates, and the first one's release. Those are the one
// that was under way at `from`, if its release is given, and the ones in this list from then on.
pub spec fn Competitor.is_summary_of(
  self,
  under_way: Time?,
  releases: [Release],
  from: Int,
) -> Bool {
  first = releases.first_where(release => release.rank == @rank and release.at >= from)?.at
  later = releases.count(release => release.rank == @rank and release.at >= from)
  @updates == Int(under_way is not none) + later and (under_way else first) == @first_release
}

pub spec fn is_in_the_way(release: Release, miss: Miss, until: Int) -> Bool {
  release.rank < miss.rank and miss.previous_finish <= release.at < until
}

pub fn Observer.new(sensors: Sensors, miss: Miss) -> Observer {
  claim result.miss == miss and identical(result.lead_in, result.run)
  claim result.run.now == 0
    and result.run.releases.is_empty()
    and result.run.is_for(sensors[..miss.rank])

  run = Processor.new(sensors[..miss.rank])
  Observer { miss, run, lead_in: run, competitors: List.filled(miss.rank, none) }
}

pub fn Observer.see(edit self, release: Release) {
  claim if is_in_the_way(release, @miss, @miss.due_by) {
    @run.releases == old @run.releases + [release] and @run.now == release.at
  } else {
    identical(@run, old @run)
  }

  claim if is_in_the_way(release, @miss, @miss.earliest) {
    @lead_in.releases == old @lead_in.releases + [release]
  } else {
    identical(@lead_in, old @lead_in)
  }

  if release.rank >= @miss.rank or release.at < @miss.previous_finish { return }
  if release.at < @miss.earliest {
    @lead_in.release(release, (_, _) => {})
  }

  if release.at < @miss.due_by {
    @run.release(release, (_, _) => {})
  }

  if not (@miss.earliest <= release.at < @miss.due_by) { return }

  if edit @competitors[release.rank] is some(competitor) {
    competitor.updates += 1
  } else {
    @competitors[release.rank] = Competitor {
      rank: release.rank,
      updates: 1,
      first_release: release.at,
      ticks: 0,
    }
  }
}

// Runs to the end of the span, and says what each competitor had of it.
pub fn Observer.conflict(edit self) -> Conflict {
  claim @run.now == @miss.due_by and @run.releases == old @run.releases
  claim @lead_in.now == @miss.earliest and @lead_in.releases == old @lead_in.releases
  claim result.is_summary_of(self)

  @lead_in.run_until(@miss.earliest, (_, _) => {})
  @run.run_until(@miss.due_by, (_, _) => {})

  var competitors = List<Competitor>()
  for rank in 0..@miss.rank {
    invariant competitors.sum(each => each.ticks)
      == @run.readings[..rank].sum(each => each.ticks_used)
        - @lead_in.readings[..rank].sum(each => each.ticks_used)
    invariant competitors.all_distinct(each => each.rank)
    invariant every competitor in competitors { competitor.rank < rank and @has_seen(competitor) }

    ticks = @run.readings[rank].ticks_used - @lead_in.readings[rank].ticks_used
    if ticks != 0 { competitors.push(@competitor(rank, ticks)) }
  }

  Conflict { miss: @miss, competitors }
}

// An update that's under way as the span begins competes too, though it was released before.
fn Observer.competitor(self, rank: Rank, ticks: Ticks) -> Competitor {
  seen = @competitors[rank]
  if @lead_in.readings[rank].under_way_since() is some(first_release) {
    return Competitor { rank, updates: 1 + (seen?.updates else 0), first_release, ticks }
  }

  released = seen else panic("a sensor had ticks without an update")
  Competitor { ..released, ticks }
}

pub spec fn Observer.has_seen(self, competitor: Competitor) -> Bool {
  before = @lead_in.readings.get(competitor.rank) else return false
  after = @run.readings.get(competitor.rank) else return false
  competitor.ticks == after.ticks_used - before.ticks_used
    and competitor.is_summary_of(before.under_way_since(), @run.releases, @miss.earliest)
}

// Whether the competitors are the observer's, and had all the ticks that were used in the span.
pub spec fn Conflict.is_summary_of(self, observer: Observer) -> Bool {
  (run, lead_in) = (observer.run, observer.lead_in)
  @miss == observer.miss
    and @competitors.sum(competitor => competitor.ticks)
      == (run.now - run.free_ticks) - (lead_in.now - lead_in.free_ticks)
    and @competitors.all_distinct(competitor => competitor.rank)
    and every competitor in @competitors { observer.has_seen(competitor) }
}
