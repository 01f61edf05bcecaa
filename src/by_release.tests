import ./helpers { collect_updates, slots_of }
import ./model { random_sensors, sensors_of }
import ./rounds { Ending }
import ./sensors { longest_lifetime }

// Compares the list with the one that the replay gives, and returns it.
fn checked_list(problem: Problem) -> List<model.Booking> {
  choice = schedule.solve(problem).choice
  by_finish = collect_updates(add => schedule.each_update(problem, choice, add))
  listed = collect_updates(add => { _ = each_update(problem, choice, add) })

  expect listed == by_finish.sorted_by(update => update.release)
  for i in 1..listed.size { expect listed[i - 1].release < listed[i].release }
  listed
}

fn releases_and_finishes(listed: [model.Booking], rank: Rank) -> List<(Int, Int)> {
  listed.filter(update => update.rank == rank).map(update => (update.release, update.finish))
}

test "the list has the replay's updates, by either method and for any window" {
  (seed, ending) = (each(0..150), each(Ending.all))
  sensors = random_sensors(u64(seed), 8)
  for window in [0, 8, 20, 10_000] {
    _ = checked_list(Problem { sensors, horizon: 300 + seed, window, ending })
  }
}

test "the list has the replay's updates for new sensors" (
  seed: u64,
  extra_ticks: u8,
  some_window: u8,
) {
  sensors = random_sensors(seed, 20)
  horizon = longest_lifetime(sensors) + extra_ticks
  for ending in Ending.all {
    for window in [0, Size(some_window), 10_000] {
      _ = checked_list(Problem { sensors, horizon, window, ending })
    }
  }
}

test "the list has the replay's updates for hundreds of sensors" {
  sensors = model.controller_sensors(30, 30)
  horizon = 3 * longest_lifetime(sensors)
  problem = Problem { sensors, horizon, window: each(0, 10_000), ending: each(Ending.all) }
  expect checked_list(problem).size > sensors.size
}

test "a last update finishes early if the run leaves out one that would preempt it" {
  // The second sensor's sample from 15 outlasts the run, so it isn't updated at 21.
  sensors = sensors_of([(9, 3), (12, 1), (20, 3)])
  expect releases_and_finishes(checked_list(Problem { sensors, horizon: 26, window: 0 }), 2)
    == [(4, 11), (16, 22)]
}

test "the update before the last can finish early, if a period is far below its lifetime" {
  sensors = sensors_of([(11, 1), (64, 1), (65, 20)])
  slots = slots_of([(0, 1, 10), (1, 2, 10), (2, 26, 40)])

  // The second sensor's sample from 11 outlasts the run, so it isn't updated at 21.
  problem = Problem { sensors, horizon: 70, window: 0 }
  var run = Processor.new(sensors), releases = FixedReleases.new(sensors, slots, 70, :stops)
  while releases.next() is some(release) {
    run.release(release, (_, _) => {})
  }

  run.run_until(70, (_, _) => {})

  listed = collect_updates(add => { _ = each_fixed(problem, run, slots, add) })
  expect releases_and_finishes(listed, 2) == [(2, 25), (42, 64)]
}

// Random sensors seldom finish early. It takes a long update, and sensors whose lifetimes are much
// longer than their periods.
test "fixed periods finish as in the replay, wherever the run stops" {
  (middle, slow, cost) = (each(9..16), 3 * each(6..16), each(3, 4, 6))
  sensors = sensors_of([(9, 2), (middle, 1), (middle + 1, 1), (slow, cost)])
  for horizon in slow..2 * slow { _ = checked_list(Problem { sensors, horizon, window: 0 }) }
}

test "with no schedule there are no updates" {
  expect checked_list(Problem { sensors: sensors_of([(3, 2)]), horizon: 9, window: 9 }).is_empty()
}
