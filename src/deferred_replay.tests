import ./conflict
import ./helpers { check_three_rounds, collect_updates, miss_of }
import ./misses { Miss }
import ./model { random_sensors }
import ./reach_search { defer }
import ./rounds { Ending }
import ./sensors { longest_lifetime }

// Compares the measurements, or the miss and its competitors, with the model's. Returns whether
// deferring was valid.
fn check_deferring(problem: Problem) -> Bool {
  expected = model.deferred(problem.sensors, problem.horizon, problem.ending)
  updates = collect_updates(add => { _ = replay_plan(problem, full_reach, add) })
  deferred = defer(problem)
  if expected.shortfall is some(short) {
    :missed(found) = deferred else panic("expected a miss")
    expect found.miss == miss_of(short)
    expect found.competitors.map(c => (Int(c.rank), c.updates, Int(c.first_release), Int(c.ticks)))
      == expected.competitors(short)
  } else {
    :valid(found) = deferred else panic("expected a valid schedule")
    run = found.run
    expect updates == expected.bookings.sorted_by(booking => booking.finish)
    expect run.free_ticks == expected.owners.count(owner => owner is none)
    for rank, reading in run.readings {
      expect reading.greatest_age_by(run.now) == model.greatest_age(updates, rank, problem.horizon)
    }

    if problem.ending is :repeats { check_three_rounds(problem.sensors, expected, run) }
  }

  deferred is :valid(_)
}

test "the measurements and the competitors are the model's" {
  seed = each(0..200)
  sensors = random_sensors(u64(seed), 8)
  _ = check_deferring(Problem {
    sensors,
    horizon: 300 + seed,
    window: 10_000,
    ending: each(Ending.all),
  })
}

test "the measurements and the competitors are the model's for every length of a short round" (
  seed: u64,
) {
  sensors = random_sensors(seed, 5)
  for extra_ticks in 0..12 {
    horizon = longest_lifetime(sensors) + extra_ticks
    _ = check_deferring(Problem { sensors, horizon, window: 10_000, ending: :repeats })
  }
}

test "the measurements and the competitors are the model's for a run of hundreds of sensors" {
  (percent, is_valid) = each((30, true), (90, true), (96, false), (110, false))
  sensors = model.controller_sensors(u64(percent), percent)
  problem = Problem { sensors, horizon: 6 * longest_lifetime(sensors), window: 10_000 }
  expect check_deferring(problem) == is_valid
}

test "the measurements and the competitors are the model's for a round of hundreds of sensors" {
  (percent, is_valid) = each((30, true), (75, false), (110, false))
  sensors = model.controller_sensors(u64(percent), percent)
  horizon = 3 * longest_lifetime(sensors)
  problem = Problem { sensors, horizon, window: 10_000, ending: :repeats }
  expect check_deferring(problem) == is_valid
}

test "an update that was released before a last update's span still competes" {
  sensors = model.sensors_of([(11, 3), (13, 3), (19, 3)])
  expect defer(Problem { sensors, horizon: 24, window: 100, ending: :repeats }) is :missed(found)
    and found.miss is Miss { kind: :last(12), earliest: 17, due_by: 24, .. }
    and found.competitors == [
      conflict.Competitor { rank: 0, updates: 1, first_release: 16, ticks: 2 },
      conflict.Competitor { rank: 1, updates: 1, first_release: 21, ticks: 3 },
    ]
}
