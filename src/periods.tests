import random
import ./fixed_releases { FixedReleases }
import ./helpers { slots_of }
import ./model { random_sensors, sensors_of }
import ./sensors { longest_lifetime, max_ticks }

test "fills the processor when the periods allow it" {
  expect fit(sensors_of([(3, 1), (5, 1), (5, 1)]), 8, :stops)
    == :fits(slots: slots_of([(0, 1, 2), (1, 2, 4), (3, 4, 4)]), free: Share {
      ticks: 0,
      length: 8,
    })
}

test "shortens the most urgent period so that the others fit" {
  expect fit(sensors_of([(16, 5), (18, 5), (28, 1)]), 2800, :stops) is :fits(slots, _)
    and slots == slots_of([(0, 5, 11), (5, 10, 11), (10, 11, 22)])
  expect fit(sensors_of([(10, 1), (10, 1), (11, 4)]), 1000, :stops) is :fits(slots, _)
    and slots == slots_of([(0, 1, 7), (1, 2, 7), (2, 6, 7)])
}

test "a failure keeps the sensors that did fit" {
  expect fit(sensors_of([(2, 1), (50, 1)]), 100, :stops) == :no_room(slots: slots_of([(0, 1, 1)]))
  expect fit(sensors_of([(3, each(2, 3, 4))]), 100, :stops) == :no_room(slots: [])
}

test "huge numbers don't overflow" {
  expect fit(sensors_of([(3, 1), (max_ticks, max_ticks)]), max_ticks, :stops) is :no_room(_)
  expect fit(sensors_of([(3, 1), (max_ticks, max_ticks / 8)]), max_ticks, :stops) is :fits(_, _)
}

// Runs the timetable on the model's processor.
fn check_plain_run(sensors: Sensors, slots: [Slot], horizon: Ticks) -> model.Schedule {
  var releases = List<(Int, Int)>(), source = FixedReleases.new(sensors, slots, horizon, :stops)
  while source.next() is some(release) { releases.push((release.at, release.rank)) }
  expect releases.is_sorted()

  run = model.dispatched(sensors, releases, horizon)
  expect run.bookings.size == releases.size
  for rank, sensor in sensors {
    own = run.bookings.filter(booking => booking.rank == rank)
    expect own[0].finish <= sensor.lifetime
    expect model.greatest_age(own, rank, horizon) <= sensor.lifetime
    for i, booking in own {
      expect booking.release == slots[rank].offset + i * slots[rank].period
    }
  }

  run
}

test "a timetable that fits keeps every reading fresh, in a plain run" {
  seed = each(0..300)
  sensors = random_sensors(u64(seed), 8)
  horizon = 300 + seed
  :fits(slots, free) = fit(sensors, horizon, :stops) else return
  expect check_plain_run(sensors, slots, horizon).owners.count(owner => owner is none) == free.ticks
}

test "a timetable from the shortest run repeats exactly, long after that run" {
  // These lifetimes are far enough apart to need three or four different periods.
  var rng = random.new(u64(each(0..40)))
  sensors = sensors_of([8, 12, 40, 50, 150, 400].map(low => {
    (low + rng.below(low / 4), 1 + rng.below(low / 10 + 1))
  }))

  longest = longest_lifetime(sensors)
  :fits(slots, _) = fit(sensors, longest, :stops) else panic("expected a fit")

  // A run's last lifetime leaves out the updates that it doesn't need.
  owners = check_plain_run(sensors, slots, 5 * longest).owners[..4 * longest]
  cycle = slots[slots.size - 1].period
  expect owners[cycle..] == owners[..owners.size - cycle]
}

// Compares it with the best of all the model's timetables.
fn check_is_best(sensors: Sensors, horizon: Ticks, ending: Ending) {
  best = model.best_fixed(sensors, horizon, ending)
  if best.size < sensors.size {
    expect fit(sensors, horizon, ending) == :no_room(slots: slots_of(best))
    return
  }

  (ticks, length) = match ending {
    :stops => (model.left_by_fixed(sensors, best, horizon), Int(horizon))
    :repeats => model.fixed_round(sensors, best).free_share()
  }

  expect fit(sensors, horizon, ending)
    == :fits(slots: slots_of(best), free: Share { ticks, length })
}

test "with short lifetimes, no timetable does better" (seed: u64, extra_ticks: u8) {
  for sensors in [random_sensors(seed, 8), model.sensors_with_choices(seed)] {
    horizon = longest_lifetime(sensors) + 8 * Int(extra_ticks)
    for ending in Ending.all { check_is_best(sensors, horizon, ending) }
  }
}

test "no timetable does better in the shortest run, where many tie" {
  sensors = model.sensors_with_choices(u64(each(0..200)))
  check_is_best(sensors, longest_lifetime(sensors), :stops)
}

test "no timetable does better in a run or a round of a few hundred ticks" {
  seed = each(0..400)
  check_is_best(random_sensors(u64(seed), 6), 300 + seed, each(Ending.all))
}

test "the longest period that fits needn't leave the most time" {
  lab = sensors_of([(20, 3), (33, 4), (50, 6), (170, 9)])
  expect model.left_by_fixed(lab, model.fixed(lab, 17), 17_000) < 6190
  expect fit(lab, 17_000, :stops) is :fits(_, Share { ticks: 6190, length: 17_000 })
  check_is_best(lab, 17_000, :stops)
}

test "of two rounds with the same share, the one with the longer shortest period is kept" {
  // Periods of 4 and 4 leave half of the ticks, and so do 3 and 6.
  expect fit(sensors_of([(5, 1), (7, 1)]), each(7, 700), :repeats)
    == :fits(slots: slots_of([(0, 1, 4), (1, 2, 4)]), free: Share { ticks: 2, length: 4 })
}

test "tries each of 256 shortest periods" {
  // The second sensor is costly, and can skip every other period only if that's at most `shortest`.
  shortest = each(260, 261, 300, 385, 511)
  expect fit(sensors_of([(513, 1), (2 * shortest + 100, 100)]), 1_000_000, :stops)
      is :fits(slots, _)
    and slots == slots_of([(0, 1, shortest), (1, 101, 2 * shortest)])
}

test "spreads 256 shortest periods evenly when there are more to choose from" {
  // The shortest period could be anything from 2560 down to 1281.
  lifetime = each(2700, 3333, 4321)
  sensors = sensors_of([(2561, 1), (lifetime, 100)])
  tried = List.filled_by(256, i => model.fixed(sensors, 2560 - 5 * i))
  best = tried
      .filter(slots => slots.size == 2)
      .min_by(slots => -model.left_by_fixed(sensors, slots, 1_000_000))
    else panic("expected a fit")
  expect fit(sensors, 1_000_000, :stops) is :fits(slots, free)
    and slots == slots_of(best)
    and free.ticks == model.left_by_fixed(sensors, best, 1_000_000)
}

test "fits long lifetimes and hundreds of sensors that need a shorter period" {
  ending = each(Ending.all)
  expect fit(sensors_of([(100, 5), (10_000, 1), (10_001, 200)]), 1_000_100, ending) is :fits(_, _)

  hundreds = sensors_of([(100, 5)] + List.filled(300, (8000, 12)) + [(8200, 2000)])
  expect fit(hundreds, 820_000, ending) is :fits(_, _)
}

test "a search that's cut short keeps the best so far" {
  // The second sensor has to go from a period of 84 down to 77 for the last to fit.
  sensors = sensors_of([(8, 1), (101, 13), (107, 9), (115, 28)])
  first = Slot { offset: 0, finish: 1, period: 7 }
  expect best_from(first, sensors, :at_most(0), 115, :repeats)
    == :no_room(slots: slots_of(model.fixed(sensors, 7)))
  expect best_from(first, sensors, :at_most(1), 115, :repeats)
    is :fits(_, Share { ticks: 16, length: 77 })
}
