// Replays (time, rank) pairs on an urgent sensor that costs 2 and another that costs 3.
fn replayed(releases: [(Int, Int)], until: Time) -> Processor {
  var processor = Processor.new([
    Sensor { name: "urgent", lifetime: 10, cost: 2 },
    Sensor { name: "slow", lifetime: 12, cost: 3 },
  ])
  for (at, rank) in releases {
    processor.release(Release { at, rank }, (_, _) => {})
  }

  processor.run_until(until, (_, _) => {})
  processor
}

test "a preempted update ages from its sampling" {
  // The slow update samples at 1, is preempted from 2 to 4, and finishes at 6.
  processor = replayed([(1, 1), (2, 0), (9, 0)], 13)
  slow = processor.readings[1]
  expect slow.latest == Update { sampled_at: 1, finished_at: 6 } and slow.first_ready_at == 6
  expect slow.greatest_age_by(13) == 12 and processor.readings[0].greatest_age == 9
  expect processor.free_ticks == 6 and processor.is_valid()
}

test "an update that waits for its first tick ages from its release" {
  expect replayed([(1, 0), (2, 1)], 8).readings[1].latest
    == Update { sampled_at: 2, finished_at: 6 }
}

test "an update may finish as the sample expires, but not a tick later" {
  expect replayed([(0, 0), (2, 1), (8, 0)], 12).is_valid()
  expect not replayed([(0, 0), (2, 1), (9, 0)], 12).is_valid()
}

test "a reading that's never updated again goes stale" {
  expect replayed([(0, 0), (2, 1)], 10).is_valid()
  expect not replayed([(0, 0), (2, 1)], 11).is_valid()
}

test "the first sample must be ready within one lifetime" {
  expect replayed([(2, 1), (8, 0)], 12).is_valid()
  expect not replayed([(2, 1), (9, 0)], 12).is_valid()
  expect not replayed([(2, 1)], 12).is_valid()
}

test "an unfinished update isn't valid" {
  expect not replayed([(0, 0), (2, 1), (7, 1)], 9).is_valid()
}

test "a round's last sample ages until the first update of the next one finishes" {
  round = replayed([(0, 0), (2, 1), (6, 0)], 9)
  expect round.greatest_age(1, :stops) == 7 and round.greatest_age(1, :repeats) == 12

  // The urgent reading is oldest within the round.
  expect round.greatest_age(0, :repeats) == 8
}

test "a round can repeat only if no reading goes stale across the join" {
  expect replayed([(0, 0), (2, 1), (6, 0)], 9).can_repeat()

  longer = replayed([(0, 0), (2, 1), (6, 0)], 10)
  expect longer.is_valid() and not longer.can_repeat()
}

test "a round can't repeat if an update runs past its end" {
  expect not replayed([(0, 0), (2, 1), (7, 0)], 8).can_repeat()
}
