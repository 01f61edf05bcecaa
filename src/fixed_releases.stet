// A timetable's releases, in order of time. In a run that stops, a sensor's releases end when its
// sample lasts beyond the horizon. A round has every release before the horizon.
import ./fixed_runs { is_needed }
import ./processor { Release }
import ./rounds { Ending }
import ./sensors { Sensor, Ticks, Time }
import ./timetable { Slot }

pub type FixedReleases {
  pub readonly sensors: List<Sensor>,
  pub readonly slots: List<Slot>,
  pub readonly horizon: Ticks,
  pub readonly ending: Ending,

  // The next release of each sensor that has one.
  upcoming: Heap<Release>,

  // The releases that `next` has returned.
  pub readonly handed_out: ProofOnly<List<Release>> = proof_only([]),
}
  claim @slots.size == @sensors.size
  claim every rank, slot in @slots { slot.offset < slot.period <= @sensors[rank].lifetime }
  claim is_heap(@upcoming.items(), is_earlier) and @upcoming.items().all_distinct(next => next.rank)
  claim every next in @upcoming.items() {
    is_needed(next, @slots, @sensors, @horizon, @ending)
      and next.at >= (@handed_out.last()?.at else 0)
  }
  claim every release: Release {
    @handed_out.has(release)
      == (is_needed(release, @slots, @sensors, @horizon, @ending)
        and every next in @upcoming.items() { next.rank != release.rank or release.at < next.at })
  }

  claim every method {
    @sensors == old @sensors
      and @slots == old @slots
      and @horizon == old @horizon
      and @ending == old @ending
  }

pub fn FixedReleases.new(
  sensors: [Sensor],
  slots: [Slot],
  horizon: Ticks,
  ending: Ending,
) -> FixedReleases {
  require slots.size == sensors.size
  require every rank, slot in slots {
    slot.offset < slot.period <= sensors[rank].lifetime
      and horizon >= if ending is :repeats { slot.period } else { sensors[rank].lifetime }
  }

  claim result.sensors == sensors and result.slots == slots and result.horizon == horizon
  claim result.ending == ending and result.handed_out.is_empty()

  firsts = List.filled_by(slots.size, rank => Release { at: slots[rank].offset, rank })
  FixedReleases { sensors, slots, horizon, ending, upcoming: Heap.of(firsts, is_earlier) }
}

pub fn FixedReleases.next(edit self) -> Release? {
  // It hands out each release that the run needs, once, and never goes back in time.
  claim if result is some(release) {
    @handed_out == old @handed_out + [release]
      and not (old @handed_out).has(release)
      and release.at >= ((old @handed_out).last()?.at else 0)
  } else {
    @handed_out == old @handed_out and every release: Release {
      @handed_out.has(release) == is_needed(release, @slots, @sensors, @horizon, @ending)
    }
  }

  release = copy try @upcoming.peek()
  (at, rank) = (release.at, release.rank)
  proof heap_root_is_minimum(@upcoming.items(), is_earlier)
  proof next_time_of_slot(@slots[rank], at)
  next_at = at + @slots[rank].period
  has_next = match @ending {
    :stops => at + @sensors[rank].lifetime <= @horizon
    :repeats => next_at < @horizon
  }

  if has_next {
    @upcoming.replace_first(Release { at: next_at, rank }, is_earlier)
  } else {
    @upcoming.pop(is_earlier)
  }

  @handed_out = proof_only(@handed_out + [release])
  release
}

fn is_earlier(a: Release, b: Release) -> Bool { a.at < b.at }

proof fn next_time_of_slot(slot: Slot, at: Time) {
  require at % slot.period == slot.offset
  claim (at + slot.period) % slot.period == slot.offset
  claim every time in at + 1..at + slot.period { time % slot.period != slot.offset }
}
