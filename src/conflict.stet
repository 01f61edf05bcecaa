// Finds out which updates took the time that a sensor needed.
import ./processor { Processor, Release }
import ./sensors { Rank, Sensors, Time }

// A more urgent sensor, with its updates that ran in the interval and the ticks that they had
// there.
pub data Competitor { rank: Rank, updates: Int, first_release: Time, ticks: Time }

// The sensor's update had to run in `from..until`, where too few ticks were left.
pub data Conflict { rank: Rank, from: Time, until: Time, competitors: List<Competitor> }

pub fn Conflict.free_ticks(self) -> Int {
  @until - @from - @competitors.sum(competitor => competitor.ticks)
}

// The window keeps no past bookings, so the planner runs again and shows its releases to one of
// these. No more urgent update may be under way at `from`.
pub type Observer {
  rank: Rank,
  from: Time,
  until: Time,
  run: Processor,
  competitors: List<Competitor?>,
}

pub fn Observer.new(sensors: Sensors, rank: Rank, from: Time, until: Time) -> Observer {
  run = Processor.new(sensors[..rank])
  Observer { rank, from, until, run, competitors: List.filled(rank, none) }
}

pub fn Observer.see(edit self, release: Release) {
  if release.rank >= @rank or not (@from <= release.at < @until) { return }

  @run.release(release, (_, _) => {})
  if edit @competitors[release.rank] is some(competitor) {
    competitor.updates += 1
  } else {
    @competitors[release.rank] = Competitor {
      rank: release.rank,
      updates: 1,
      first_release: release.at,
      ticks: 0,
    }
  }
}

pub fn Observer.conflict(take self) -> Conflict {
  @run.run_until(@until, (_, _) => {})

  var competitors = List<Competitor>()
  for rank, seen in @competitors {
    if seen is some(competitor) {
      competitors.push(Competitor { ..competitor, ticks: @run.readings[rank].ticks_used })
    }
  }

  Conflict { rank: @rank, from: @from, until: @until, competitors }
}
