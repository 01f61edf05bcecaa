// What's different about a run that is one round of many.
import ./sensors { Ticks, Time }

// What the controller does at the end of a run. If it repeats, the run is a round.
pub type Ending = stops | repeats

// Some of a run's ticks. Rounds differ in length, so their free time is compared as a share.
pub data Share { ticks: Time, length: Ticks }

pub fn Share.is_at_least(self, other: Share) -> Bool {
  claim result == (@ticks * other.length >= other.ticks * @length)
  claim if @length == other.length { result == (@ticks >= other.ticks) }

  i128(@ticks) * other.length >= i128(other.ticks) * @length
}

test "shares are compared exactly, at the largest size" {
  length = sensors.max_ticks
  more = Share { ticks: length - 1, length }
  less = Share { ticks: length - 2, length: length - 1 }
  expect more.is_at_least(less) and not less.is_at_least(more)
  expect Share { ticks: 1, length: 2 }.is_at_least(Share { ticks: length / 2, length })
}
