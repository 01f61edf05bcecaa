// The ticks that no update has booked yet, as a sorted list of gaps. The work depends on the number
// of gaps and not on their lengths, so a tick can be as short as the user likes.
import ./sensors { Ticks, Time }

// The ticks in `start..end`, of which there's at least one.
data Gap { start: Time, end: Time }

pub type FreeTime { gaps: List<Gap> }

// There are `found` free ticks between `start` and the end of a search. If there are any, `start`
// is one of them.
pub data Room { start: Time, found: Time }

pub fn FreeTime.new(horizon: Ticks) -> FreeTime {
  FreeTime { gaps: [Gap { start: 0, end: horizon }] }
}

// Works backward from `until` to find the last `wanted` free ticks that aren't before `from`. If
// there are fewer, it finds them all.
pub fn FreeTime.latest_room(self, from: Time, until: Time, wanted: Ticks) -> Room {
  var room = Room { start: until, found: 0 }
  for gap in reverse @gaps[..@count_starting_before(until)] {
    end = min(gap.end, until)
    if end <= from { break }

    taken = min(end - max(gap.start, from), wanted - room.found)
    room = Room { start: end - taken, found: room.found + taken }
    if room.found == wanted { break }
  }

  room
}

// The time by which the first `wanted` free ticks have passed, or none if that's after `until`.
pub fn FreeTime.earliest_finish(self, until: Time, wanted: Ticks) -> Time? {
  var left: Int = wanted
  for gap in @gaps {
    if gap.start + left > until { return none }
    if gap.start + left <= gap.end { return gap.start + left }
    left -= gap.end - gap.start
  }

  none
}

// Books every free tick in `start..until`, and returns the time when the last of them ends. The
// tick at `start` must be free.
pub fn FreeTime.book(edit self, start: Time, until: Time) -> Time {
  require start < until

  last = @count_starting_before(until) - 1
  var first = last
  while @gaps[first].start > start { first -= 1 }

  // What's left of the gaps at the two ends. Either may be empty.
  before = Gap { start: @gaps[first].start, end: start }
  finish = min(@gaps[last].end, until)
  after = Gap { start: finish, end: @gaps[last].end }

  var next = first
  if before.start < before.end {
    @gaps[next] = before
    next += 1
  }

  if after.start == after.end {
    @gaps.remove_range(next, last + 1)
  } else if next > last {
    @gaps.insert(next, after)
  } else {
    @gaps[last] = after
    @gaps.remove_range(next, last)
  }

  finish
}

// Drops the gaps that are over by `time`.
pub fn FreeTime.forget_before(edit self, time: Time) {
  @gaps.remove_range(0, @gaps.partition_point(gap => gap.end <= time))
}

fn FreeTime.count_starting_before(self, time: Time) -> Size {
  @gaps.partition_point(gap => gap.start < time)
}
