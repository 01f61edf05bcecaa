// The ticks that no update has booked yet, as a sorted list of gaps. The work depends on the number
// of gaps and not on their lengths, so a tick can be as short as the user likes.
import ./sensors { Rank, Ticks, Time }
import ./timeline { Timeline, all_ticks, idle, no_ticks, split_ticks }

// The ticks in `start..end`, of which there's at least one.
pub data Gap { start: Time, end: Time }

pub type FreeTime {
  pub readonly gaps: List<Gap>,

  // Who has booked each tick. The gaps have every idle one in `forgotten..horizon`.
  pub readonly timeline: ProofOnly<Timeline> = proof_only(Timeline.new()),
  pub readonly forgotten: ProofOnly<Time> = proof_only(0),
  pub readonly horizon: ProofOnly<Ticks>,
}
  claim every gap in @gaps { gap.start < gap.end <= @horizon }
  claim every j in 0..@gaps.size {
    every i in 0..j { @gaps[i].end <= @gaps[j].start }
  }
  claim every gap in @gaps {
    every tick in gap.start..gap.end { @timeline.owner(tick) == idle }
  }
  claim every tick in 0..@horizon {
    if @timeline.owner(tick) == idle {
      is_in(@gaps, tick) or (tick < @forgotten and every gap in @gaps { tick < gap.start })
    }
  }

spec fn is_in(gaps: [Gap], tick: Int) -> Bool {
  any gap in gaps { gap.start <= tick < gap.end }
}

// There are `found` free ticks in `start..until`. If there are any, `start` is one of them.
pub type Room {
  pub readonly start: Time,
  pub readonly found: Time,
  pub readonly until: Time,

  // The ticks are in `gaps[first_gap..end_gap]`, so booking them needs no second search.
  first_gap: Size,
  end_gap: Size,
}

// Whether the room's positions are right for the gaps as they are now.
pub spec fn FreeTime.can_book(self, room: Room) -> Bool {
  room.start < room.until <= @horizon
    and room.first_gap < room.end_gap <= @gaps.size
    and @gaps[room.first_gap].start <= room.start < @gaps[room.first_gap].end
    and every i, gap in @gaps { (gap.start < room.until) == (i < room.end_gap) }
}

pub fn FreeTime.new(horizon: Ticks) -> FreeTime {
  claim result.timeline == Timeline.new() and result.forgotten == 0 and result.horizon == horizon
  claim result.gaps == [Gap { start: 0, end: horizon }]

  FreeTime { gaps: [Gap { start: 0, end: horizon }], horizon: proof_only(horizon) }
}

// Works backward from `until` to find the last `wanted` free ticks that aren't before `from`. If
// there are fewer, it finds them all.
pub fn FreeTime.latest_room(self, from: Time, until: Time, wanted: Ticks) -> Room {
  proved require until <= @horizon
  claim result.until == until and result.found <= wanted
  claim result.found == @timeline.ticks_of(idle, result.start, until)
  claim if result.found == 0 {
    result.start == until
  } else {
    from <= result.start and @timeline.owner(result.start) == idle and @can_book(result)
  }

  claim if result.found < wanted {
    every tick in max(from, @forgotten)..result.start { @timeline.owner(tick) != idle }
  }

  end_gap = @gaps.partition_point(gap => gap.start < until)
  var start = until, found = 0, first_gap = end_gap
  while found < wanted and first_gap > 0 {
    invariant found == @timeline.ticks_of(idle, start, until)
    invariant if first_gap == end_gap {
      start == until and found == 0
    } else {
      found > 0
        and from <= start < until
        and @gaps[first_gap].start <= start < @gaps[first_gap].end
        and (found == wanted or start == from or start == @gaps[first_gap].start)
    }

    gap = @gaps[first_gap - 1]
    end = min(gap.end, until)
    if end <= from { break }

    start = max(gap.start, max(from, end - (wanted - found)))
    proof { all_ticks(@timeline, idle, start, end) }

    found += end - start
    first_gap -= 1
  }

  Room { start, found, until, first_gap, end_gap }
}

// The time by which the first `wanted` free ticks have passed, or none if that's after `until`.
pub fn FreeTime.earliest_finish(self, until: Time, wanted: Ticks) -> Time? {
  proved require until <= @horizon
  spec knows_all = every tick in 0..@forgotten { @timeline.owner(tick) != idle }
  claim if result is some(finish) { finish <= until and @timeline.owner(finish - 1) == idle }
  claim if knows_all and result is some(finish) { @timeline.ticks_of(idle, 0, finish) == wanted }
  claim if knows_all and result is none { @timeline.ticks_of(idle, 0, until) < wanted }

  var left: Int = wanted
  spec var passed = 0
  for i, gap in @gaps {
    invariant passed == if i == 0 { 0 } else { @gaps[i - 1].end }
    invariant left > 0 and if knows_all { @timeline.ticks_of(idle, 0, passed) == wanted - left }

    proof {
      no_ticks(@timeline, idle, passed, gap.start)
      split_ticks(@timeline, idle, 0, passed, gap.start)
      end = min(gap.start + left, gap.end)
      all_ticks(@timeline, idle, gap.start, end)
      split_ticks(@timeline, idle, 0, gap.start, end)
      if gap.start <= until { split_ticks(@timeline, idle, 0, gap.start, until) }
    }

    if gap.start + left > until { return none }
    if gap.start + left <= gap.end { return gap.start + left }
    left -= gap.end - gap.start
    spec passed = gap.end
  }

  none
}

// Books the ticks that were just found, and returns the time when the last of them ends.
pub fn FreeTime.book(edit self, room: Room, owner: ProofOnly<Rank>) -> Time {
  require room.found > 0
  proved require @can_book(room)
  claim @timeline == (old @timeline).given(owner, room.start, room.until)
  claim @forgotten == old @forgotten and @horizon == old @horizon
  claim room.start < result <= room.until and (old @timeline).owner(result - 1) == idle
  claim every tick in result..room.until { (old @timeline).owner(tick) != idle }

  // The only new place where a gap can end is the start of the booking.
  claim @gaps.size <= old @gaps.size + 1
  claim every gap in @gaps {
    gap.end == room.start or any was in old @gaps { was.end == gap.end }
  }

  (first, last) = (room.first_gap, room.end_gap - 1)

  // What's left of the gaps at the two ends. Either may be empty.
  before = Gap { start: @gaps[first].start, end: room.start }
  finish = min(@gaps[last].end, room.until)
  after = Gap { start: finish, end: @gaps[last].end }

  var next = first
  if before.start < before.end {
    @gaps[next] = before
    next += 1
  }

  if after.start == after.end {
    @gaps.remove_range(next, last + 1)
  } else if next > last {
    @gaps.insert(next, after)
  } else {
    @gaps[last] = after
    @gaps.remove_range(next, last)
  }

  @timeline = proof_only(@timeline.given(owner, room.start, room.until))
  finish
}

// Drops the gaps that are over by `time`.
pub fn FreeTime.forget_before(edit self, time: Time) {
  claim @timeline == old @timeline and @horizon == old @horizon
  claim @forgotten == max(old @forgotten, time)
  claim every gap in @gaps { gap.end > time and (old @gaps).has(gap) }

  @gaps.remove_range(0, @gaps.partition_point(gap => gap.end <= time))
  @forgotten = proof_only(max(@forgotten, time))
}
