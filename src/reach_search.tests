import ./by_release
import ./helpers { collect_updates, pairs_of }
import ./misses { Miss }
import ./model { random_sensors }
import ./rounds { Ending }
import ./schedule { Choice }
import ./sensors { Sensors }

// A few fast sensors of any load, and 150 slow ones that take a tenth of what those leave. It's
// none if the fast ones leave under a twentieth.
fn fast_and_slow_sensors(seed: u64) -> Sensors? {
  fast = random_sensors(seed, 4)
  :valid(alone) = defer(Problem { sensors: fast, horizon: 3000, window: 3000 }) else return none
  if alone.run.free_ticks < 150 { return none }

  cost = 4 + Int(seed % 5)
  spacing = 10 * cost * 3000 / alone.run.free_ticks
  model.sensors_of(pairs_of(fast) + List.filled_by(150, i => ((100 + i) * spacing, cost)))
}

// The most updates in a stretch without a free tick, after the stretch that has the first updates.
fn busiest_stretch(problem: Problem, choice: Choice) -> Int {
  var stretches: List<Int> = [0], busy_until = 0
  _ = by_release.each_update(problem, choice, (_, update) => {
    if update.sampled_at > busy_until { stretches.push(0) }
    stretches[stretches.size - 1] += 1
    busy_until = max(busy_until, update.finished_at)
  })

  stretches[1..].max() else panic("expected a free tick")
}

test "a window of a few busy stretches is enough, however many slow sensors there are" {
  sensors = fast_and_slow_sensors(u64(each(0..40))) else return
  problem = Problem {
    sensors,
    horizon: 2 * longest_lifetime(sensors),
    window: 1_000_000,
    ending: each(Ending.all),
  }

  roomy = schedule.solve(problem)
  :deferred(expected) = roomy.choice else return
  window = 3 * busiest_stretch(problem, roomy.choice)
  expect defer(Problem { ..problem, window }) is :valid(found)
    and found.run.free_ticks == expected.run.free_ticks
}

// What deferring came to, without the count of bookings held or the reach.
fn gist(problem: Problem) -> (List<model.Booking>, Conflict?)? {
  match defer(problem) {
    :valid(found) => (collect_updates(add => found.replay(problem, add)), none)
    :missed(found) => ([], found)
    :window_full => none
  }
}

test "a window that's enough gives what every larger one does, whichever reach it takes" (
  seed: u64,
) {
  sensors = model.sensors_with_choices(seed)
  for ending in Ending.all {
    roomy = gist(Problem { sensors, horizon: 600, window: 600, ending })
    var was_enough = false
    for window in 0..50 {
      problem = Problem { sensors, horizon: 600, window, ending }
      was_enough = was_enough or defer_with_reach(problem, full_reach) is not some(:window_full)
      found = gist(problem)
      if was_enough or found is not none { expect found == roomy }
      was_enough = found is not none
    }
  }
}

test "a miss among the fast sensors needs no more window for each slow one" {
  // These alone need a window of 15.
  fast = [(8, 1), (101, 13), (107, 9), (115, 28)]
  slow = List.filled_by(each(0, 10, 50, 200), i => (400 + 30 * i, 2))
  problem = Problem { sensors: model.sensors_of(fast + slow), horizon: 100_000, window: 45 }
  expect defer(problem) is :missed(found)
    and found.miss is Miss { rank: 3, earliest: 733, due_by: 790, .. }
}
