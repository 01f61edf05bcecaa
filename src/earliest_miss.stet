// The earliest miss that the planner has found, and whether planning on could find an earlier one.
//
// It could while some update that's due sooner is still to be booked. With a short reach, it could
// even after that. If a slow sensor's later update overreached, it would take ticks that less
// urgent sensors have been given, and theirs would move back in turn. But each sensor can push the
// trouble back past only as many idle ticks as it costs. So the miss is final once enough ticks
// after it have stayed idle.
import ./free_time { FreeTime }
import ./misses { Miss }
import ./pending { Pending }
import ./sensors { Ticks, Time, max_ticks }
import ./timeline { Timeline, idle, split_ticks }

// There are `idle_ticks` that stayed idle between the miss and `counted_until`.
pub data EarliestMiss { miss: Miss, idle_ticks: Time, counted_until: Time }

pub spec fn EarliestMiss.has_counted(self, timeline: Timeline) -> Bool {
  @miss.due_by <= @counted_until
    and @idle_ticks <= timeline.ticks_of(idle, @miss.due_by, @counted_until)
}

// The earlier of the one that's known, if there is one, and a miss that has just been found.
pub fn earlier(known: EarliestMiss?, found: Miss) -> EarliestMiss {
  if known is some(first) and first.miss.comes_before(found.due_by, found.rank) { return first }
  EarliestMiss { miss: found, idle_ticks: 0, counted_until: found.due_by }
}

// Counts on as far as `settled`, before which nothing more will be booked.
pub fn EarliestMiss.counted_to(self, settled: Time, free: FreeTime) -> EarliestMiss {
  proved require settled <= free.horizon and @has_counted(free.timeline)
  claim result.miss == @miss and result.has_counted(free.timeline)
  claim result.counted_until == max(@counted_until, settled)

  if settled <= @counted_until { return self }

  room = free.latest_room(@counted_until, settled, max_ticks)

  EarliestMiss { miss: @miss, idle_ticks: @idle_ticks + room.found, counted_until: settled }
}

// Whether it would still be the earliest, whatever became of these updates and the ones after them.
pub fn EarliestMiss.is_final(self, pending: [Pending], reach: Ticks) -> Bool {
  claim result == (@is_ahead_of(pending) and @idle_ticks >= ticks_at_stake(pending, reach, @miss))

  var spare = @idle_ticks
  for rank, next in pending {
    if next.due_by is some(due_by) and not @miss.comes_before(due_by, rank) { return false }
    if not next.is_slow(reach) or next.lifetime > @miss.due_by { continue }
    if next.cost > spare { return false }
    spare -= next.cost
  }

  true
}

pub spec fn EarliestMiss.is_ahead_of(self, pending: [Pending]) -> Bool {
  every rank, next in pending {
    if next.due_by is some(due_by) { @miss.comes_before(due_by, rank) }
  }
}

// The idle ticks that slow sensors could push the trouble back past. One whose first update isn't
// due until after the miss has no bearing on it, and nor has any that's less urgent.
pub spec fn ticks_at_stake(pending: [Pending], reach: Int, miss: Miss) -> Int {
  pending.sum(next => if reach < next.lifetime <= miss.due_by { next.cost } else { 0 })
}
