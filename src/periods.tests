import ./model { random_sensors, sensors_of }
import ./sensors { max_ticks }

fn slots_of(pairs: [(Int, Int)]) -> List<Slot> {
  pairs.map(((offset, period)) => Slot { offset, period })
}

test "fills the processor when the periods allow it" {
  expect fit(sensors_of([(3, 1), (5, 1), (5, 1)]), 8)
    == :fits(slots: slots_of([(0, 2), (1, 4), (3, 4)]), free_ticks: 0)
}

test "shortens the most urgent period so that the others fit" {
  expect fit(sensors_of([(16, 5), (18, 5), (28, 1)]), 2800) is :fits(slots, _)
    and slots == slots_of([(0, 11), (5, 11), (10, 22)])
  expect fit(sensors_of([(10, 1), (10, 1), (11, 4)]), 1000) is :fits(slots, _)
    and slots == slots_of([(0, 7), (1, 7), (2, 7)])
}

test "a failure keeps the sensors that did fit" {
  expect fit(sensors_of([(2, 1), (50, 1)]), 100) == :no_room(slots: slots_of([(0, 1)]))
  expect fit(sensors_of([(3, each(2, 3, 4))]), 100) == :no_room(slots: [])
}

test "huge numbers don't overflow" {
  expect fit(sensors_of([(3, 1), (max_ticks, max_ticks)]), max_ticks) is :no_room(_)
  expect fit(sensors_of([(3, 1), (max_ticks, max_ticks / 8)]), max_ticks) is :fits(_, _)
}

test "a timetable that fits keeps every reading fresh, in a plain run" {
  seed = each(0..300)
  sensors = random_sensors(u64(seed), 8)
  horizon = 300 + seed
  :fits(slots, free_ticks) = fit(sensors, horizon) else return

  var releases = List<(Int, Int)>()
  each_release(sensors, slots, horizon, release => releases.push((release.at, release.rank)))
  expect releases.is_sorted()

  run = model.dispatched(sensors, releases, horizon)
  expect run.bookings.size == releases.size
  expect run.owners.count(owner => owner is none) == free_ticks
  for rank, sensor in sensors {
    own = run.bookings.filter(booking => booking.rank == rank)
    expect own[0].finish <= sensor.lifetime
    expect model.greatest_age(own, rank, horizon) <= sensor.lifetime
    for i, booking in own {
      expect booking.release == slots[rank].offset + i * slots[rank].period
    }
  }
}
