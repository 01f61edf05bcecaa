// Finds out which updates took the time that a sensor needed.
import ./bookings { Bookings }
import ./deferral { Planner, releases_of }
import ./deferred_runs {
  finishes_as_booked, has_first_sensors, is_replay_of, replay_runs_as_booked,
}
import ./misses { Miss }
import ./plans { is_earliest_miss }
import ./problems { Problem }
import ./processor {
  Processor, Release, has_same_sensors, is_true_record, runs_only_what_waits, was_sampled_at,
}
import ./rules { has_run, under_way_at }
import ./sensors { Rank, Sensors, Ticks, Time }
import ./timeline { all_ticks, idle, same_ticks, split_ticks }

part proofs/conflict

// A more urgent sensor, with its updates that ran in the span and the ticks that they had there.
pub data Competitor { rank: Rank, updates: Int, first_release: Time, ticks: Time }

// A miss, and the sensors that had the rest of its span.
pub data Conflict { miss: Miss, competitors: List<Competitor> }

// The window keeps no past bookings, so this plans again and watches the span go by.
pub fn explain_miss(problem: Problem, reach: Ticks, miss: Miss) -> Conflict {
  claim is_true_conflict(result, problem)
  claim is_earliest_miss(result.miss, problem.sensors, problem.horizon, problem.ending)

  var observer = Observer.new(problem.sensors, miss), bookings = Bookings.new(problem, reach)
  while bookings.next() is some(booking) {
    invariant bookings.planner.is_for(problem)
    invariant is_observer_of(observer, miss, releases_of(bookings.given))
    invariant has_first_sensors(observer.run, bookings.planner)
      and has_first_sensors(observer.lead_in, bookings.planner)

    observer.see(booking.release)
  }

  if bookings.outcome() != :missed(miss) { panic("planning again didn't find the same miss") }
  conflict = observer.conflict()
  proof conflict_is_true(conflict, observer, bookings.planner, miss)
  conflict
}

// Whether it describes the earliest miss in a plan for this problem. A Planner's own claims say
// that all its bookings are as late as they can be.
pub spec fn is_true_conflict(conflict: Conflict, problem: Problem) -> Bool {
  any planner: Planner {
    planner.sensors == problem.sensors
      and planner.horizon == problem.horizon
      and planner.ending == problem.ending
      and planner.plan().has_miss(conflict.miss)
      and planner.plan().has_nothing_due_before(conflict.miss)
      and describes(conflict, planner)
  }
}

// Whether the competitors had the ticks that are given, and those are all that the update lacked.
pub spec fn describes(conflict: Conflict, planner: Planner) -> Bool {
  miss = conflict.miss
  (rank, from, until) = (miss.rank, miss.earliest, miss.due_by)
  in_the_way = planner.handed_out.filter(release => is_in_the_way(release, miss, until))
  rank < planner.booked.size
    and planner.free.forgotten >= until
    and until - from - conflict.competitors.sum(competitor => competitor.ticks) == miss.free_ticks
    and conflict.competitors.all_distinct(competitor => competitor.rank)
    and every competitor in conflict.competitors {
      competitor.rank < rank
        and competitor.ticks == planner.free.timeline.ticks_of(competitor.rank, from, until)
        and competitor.is_summary_of(
          under_way_at(planner.booked[competitor.rank], from),
          in_the_way,
          from,
        )
    }
}

// Runs the more urgent sensors' releases through a miss's span.
type Observer {
  miss: Miss,

  // Both start as the sensor's previous update finishes, when no more urgent one is under way.
  // `run` stops where the miss's span ends, and `lead_in` where it begins.
  run: Processor,
  lead_in: Processor,

  // These count only the releases within the span.
  competitors: List<Competitor?>,
}
  claim @run.readings.size == @lead_in.readings.size == @miss.rank == @competitors.size
  claim every rank, seen in @competitors {
    if seen is some(competitor) {
      competitor.rank == rank and competitor.is_summary_of(none, @run.releases, @miss.earliest)
    } else {
      every release in @run.releases { release.rank != rank or release.at < @miss.earliest }
    }
  }

  claim every method { @miss == old @miss }
  claim every method { has_same_sensors(@lead_in.readings, old @lead_in.readings) }
  claim every method { has_same_sensors(@run.readings, old @run.readings) }

// Whether it has the number of its sensor's updates, and the first one's release. Those are the one
// that was under way at `from`, if its release is given, and the ones in this list from then on.
pub spec fn Competitor.is_summary_of(
  self,
  under_way: Time?,
  releases: [Release],
  from: Int,
) -> Bool {
  first = releases.first_where(release => release.rank == @rank and release.at >= from)?.at
  later = releases.count(release => release.rank == @rank and release.at >= from)
  @updates == Int(under_way is not none) + later and (under_way else first) == @first_release
}

pub spec fn is_in_the_way(release: Release, miss: Miss, until: Int) -> Bool {
  release.rank < miss.rank and miss.previous_finish <= release.at < until
}

fn Observer.new(sensors: Sensors, miss: Miss) -> Observer {
  claim result.miss == miss and identical(result.lead_in, result.run)
  claim result.run.now == 0
    and result.run.releases.is_empty()
    and result.run.is_for(sensors[..miss.rank])

  run = Processor.new(sensors[..miss.rank])
  Observer { miss, run, lead_in: run, competitors: List.filled(miss.rank, none) }
}

fn Observer.see(edit self, release: Release) {
  claim if is_in_the_way(release, @miss, @miss.due_by) {
    @run.releases == old @run.releases + [release] and @run.now == release.at
  } else {
    identical(@run, old @run)
  }

  claim if is_in_the_way(release, @miss, @miss.earliest) {
    @lead_in.releases == old @lead_in.releases + [release]
  } else {
    identical(@lead_in, old @lead_in)
  }

  if release.rank >= @miss.rank or release.at < @miss.previous_finish { return }
  if release.at < @miss.earliest {
    @lead_in.release(release, (_, _) => {})
  }

  if release.at < @miss.due_by {
    @run.release(release, (_, _) => {})
  }

  if not (@miss.earliest <= release.at < @miss.due_by) { return }

  if edit @competitors[release.rank] is some(competitor) {
    competitor.updates += 1
  } else {
    @competitors[release.rank] = Competitor {
      rank: release.rank,
      updates: 1,
      first_release: release.at,
      ticks: 0,
    }
  }
}

// Runs to the end of the span, and says what each competitor had of it.
fn Observer.conflict(edit self) -> Conflict {
  claim @run.now == @miss.due_by and @run.releases == old @run.releases
  claim @lead_in.now == @miss.earliest and @lead_in.releases == old @lead_in.releases
  claim result.is_summary_of(self)

  @lead_in.run_until(@miss.earliest, (_, _) => {})
  @run.run_until(@miss.due_by, (_, _) => {})

  var competitors = List<Competitor>()
  for rank in 0..@miss.rank {
    invariant competitors.sum(each => each.ticks)
      == @run.readings[..rank].sum(each => each.ticks_used)
        - @lead_in.readings[..rank].sum(each => each.ticks_used)
    invariant competitors.all_distinct(each => each.rank)
    invariant every competitor in competitors { competitor.rank < rank and @has_seen(competitor) }

    ticks = @run.readings[rank].ticks_used - @lead_in.readings[rank].ticks_used
    if ticks != 0 { competitors.push(@competitor(rank, ticks)) }
  }

  Conflict { miss: @miss, competitors }
}

// An update that's under way as the span begins competes too, though it was released before.
fn Observer.competitor(self, rank: Rank, ticks: Ticks) -> Competitor {
  seen = @competitors[rank]
  if @lead_in.readings[rank].under_way_since() is some(first_release) {
    return Competitor { rank, updates: 1 + (seen?.updates else 0), first_release, ticks }
  }

  released = seen else panic("a sensor had ticks without an update")
  Competitor { ..released, ticks }
}

spec fn Observer.has_seen(self, competitor: Competitor) -> Bool {
  before = @lead_in.readings.get(competitor.rank) else return false
  after = @run.readings.get(competitor.rank) else return false
  competitor.ticks == after.ticks_used - before.ticks_used
    and competitor.is_summary_of(before.under_way_since(), @run.releases, @miss.earliest)
}

// Whether the competitors are the observer's, and had all the ticks that were used in the span.
spec fn Conflict.is_summary_of(self, observer: Observer) -> Bool {
  (run, lead_in) = (observer.run, observer.lead_in)
  @miss == observer.miss
    and @competitors.sum(competitor => competitor.ticks)
      == (run.now - run.free_ticks) - (lead_in.now - lead_in.free_ticks)
    and @competitors.all_distinct(competitor => competitor.rank)
    and every competitor in @competitors { observer.has_seen(competitor) }
}
