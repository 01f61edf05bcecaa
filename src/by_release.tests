import ./model { random_sensors, sensors_of }
import ./rounds { Ending }
import ./sensors { longest_lifetime }

// Compares the list with the one that the replay gives, and returns it.
fn checked_list(problem: Problem) -> List<(Rank, Update)> {
  choice = schedule.solve(problem).choice
  var by_finish = List<(Rank, Update)>(), listed = List<(Rank, Update)>()
  schedule.each_update(problem, choice, (rank, update) => by_finish.push((rank, update)))
  _ = each_update(problem, choice, (rank, update) => listed.push((rank, update)))

  expect listed == by_finish.sorted_by(((_, update)) => update.sampled_at)
  for i in 1..listed.size { expect listed[i - 1].1.sampled_at < listed[i].1.sampled_at }
  listed
}

fn times_of(listed: [(Rank, Update)], rank: Rank) -> List<(Time, Time)> {
  listed.filter(each => each.0 == rank).map(each => (each.1.sampled_at, each.1.finished_at))
}

test "they're the replay's updates, by either method and for any window" {
  (seed, ending) = (each(0..150), each(Ending.all))
  sensors = random_sensors(u64(seed), 8)
  for window in [0, 8, 20, 10_000] {
    _ = checked_list(Problem { sensors, horizon: 300 + seed, window, ending })
  }
}

test "they're the replay's for new sensors" (seed: u64, extra_ticks: u8, some_window: u8) {
  sensors = random_sensors(seed, 20)
  horizon = longest_lifetime(sensors) + extra_ticks
  for ending in Ending.all {
    for window in [0, Size(some_window), 10_000] {
      _ = checked_list(Problem { sensors, horizon, window, ending })
    }
  }
}

test "they're the replay's for hundreds of sensors" {
  sensors = model.controller_sensors(30, 30)
  horizon = 3 * longest_lifetime(sensors)
  problem = Problem { sensors, horizon, window: each(0, 10_000), ending: each(Ending.all) }
  expect checked_list(problem).size > sensors.size
}

test "a last update finishes early if the run leaves out one that would preempt it" {
  // The second sensor's sample from 15 outlasts the run, so it isn't updated at 21.
  sensors = sensors_of([(9, 3), (12, 1), (20, 3)])
  expect times_of(checked_list(Problem { sensors, horizon: 26, window: 0 }), 2)
    == [(4, 11), (16, 22)]
}

// Random sensors seldom do that. It takes a long update, and sensors whose lifetimes are much
// longer than their periods.
test "fixed periods finish as in the replay, wherever the run stops" {
  (middle, slow, cost) = (each(9..16), 3 * each(6..16), each(3, 4, 6))
  sensors = sensors_of([(9, 2), (middle, 1), (middle + 1, 1), (slow, cost)])
  for horizon in slow..2 * slow { _ = checked_list(Problem { sensors, horizon, window: 0 }) }
}

test "with no schedule there are no updates" {
  expect checked_list(Problem { sensors: sensors_of([(3, 2)]), horizon: 9, window: 9 }).is_empty()
}

test "the update before the last finishes early too, if a period is far below its lifetime" {
  sensors = sensors_of([(11, 1), (64, 1), (65, 20)])
  slots = [(0, 1, 10), (1, 2, 10), (2, 26, 40)].map(((offset, finish, period)) => {
    Slot { offset, finish, period }
  })

  // The second sensor's sample from 11 outlasts the run, so it isn't updated at 21.
  problem = Problem { sensors, horizon: 70, window: 0 }
  var run = Processor.new(sensors), releases = FixedReleases.new(sensors, slots, 70, :stops)
  while releases.next() is some(release) {
    run.release(release, (_, _) => {})
  }

  run.run_until(70, (_, _) => {})

  var listed = List<(Rank, Update)>()
  _ = each_fixed(problem, run, slots, (rank, update) => listed.push((rank, update)))
  expect times_of(listed, 2) == [(2, 25), (42, 64)]
}
