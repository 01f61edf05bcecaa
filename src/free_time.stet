// The ticks that no update has booked yet, as a sorted list of gaps. The work depends on the number
// of gaps and not on their lengths, so a tick can be as short as the user likes.
import ./sensors { Ticks, Time }

// The ticks in `start..end`, of which there's at least one.
data Gap { start: Time, end: Time }

pub type FreeTime { gaps: List<Gap> }

// There are `found` free ticks in `start..until`. If there are any, `start` is one of them.
pub type Room {
  pub readonly start: Time,
  pub readonly found: Time,
  until: Time,

  // The ticks are in `gaps[first_gap..end_gap]`, so booking them needs no second search.
  first_gap: Size,
  end_gap: Size,
}

pub fn FreeTime.new(horizon: Ticks) -> FreeTime {
  FreeTime { gaps: [Gap { start: 0, end: horizon }] }
}

// Works backward from `until` to find the last `wanted` free ticks that aren't before `from`. If
// there are fewer, it finds them all.
pub fn FreeTime.latest_room(self, from: Time, until: Time, wanted: Ticks) -> Room {
  end_gap = @gaps.partition_point(gap => gap.start < until)
  var start = until, found = 0, first_gap = end_gap
  while found < wanted and first_gap > 0 {
    gap = @gaps[first_gap - 1]
    end = min(gap.end, until)
    if end <= from { break }

    start = max(gap.start, max(from, end - (wanted - found)))
    found += end - start
    first_gap -= 1
  }

  Room { start, found, until, first_gap, end_gap }
}

// The time by which the first `wanted` free ticks have passed, or none if that's after `until`.
pub fn FreeTime.earliest_finish(self, until: Time, wanted: Ticks) -> Time? {
  var left: Int = wanted
  for gap in @gaps {
    if gap.start + left > until { return none }
    if gap.start + left <= gap.end { return gap.start + left }
    left -= gap.end - gap.start
  }

  none
}

// Books the ticks that were just found, and returns the time when the last of them ends.
pub fn FreeTime.book(edit self, room: Room) -> Time {
  require room.found > 0

  (first, last) = (room.first_gap, room.end_gap - 1)

  // What's left of the gaps at the two ends. Either may be empty.
  before = Gap { start: @gaps[first].start, end: room.start }
  finish = min(@gaps[last].end, room.until)
  after = Gap { start: finish, end: @gaps[last].end }

  var next = first
  if before.start < before.end {
    @gaps[next] = before
    next += 1
  }

  if after.start == after.end {
    @gaps.remove_range(next, last + 1)
  } else if next > last {
    @gaps.insert(next, after)
  } else {
    @gaps[last] = after
    @gaps.remove_range(next, last)
  }

  finish
}

// Drops the gaps that are over by `time`.
pub fn FreeTime.forget_before(edit self, time: Time) {
  @gaps.remove_range(0, @gaps.partition_point(gap => gap.end <= time))
}
