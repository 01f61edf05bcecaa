import ./deferral { full_reach }
import ./deferred_replay { replay_plan }
import ./helpers { miss_of }
import ./misses { Miss }
import ./model { random_sensors }
import ./rounds { Ending }
import ./sensors { Sensors, longest_lifetime }

// Replays the round on the model's processor, and compares what `run` measured in just one.
fn check_three_rounds(sensors: Sensors, round: model.Schedule, run: Processor) {
  replayed = round.repeated(sensors, 3)
  for owners in replayed.owners.chunks(run.now) {
    expect owners.count(owner => owner is none) == run.free_ticks
  }

  for rank, sensor in sensors {
    age = model.greatest_age(replayed.bookings, rank, 3 * run.now)
    expect age <= sensor.lifetime and run.greatest_age(rank, :repeats) == age
  }
}

// Returns whether deferring was valid.
fn check_against_model(problem: Problem) -> Bool {
  expected = model.deferred(problem.sensors, problem.horizon, problem.ending)

  var updates = List<model.Booking>()
  _ = replay_plan(problem, full_reach, (rank, update) => {
    updates.push(model.Booking { rank, release: update.sampled_at, finish: update.finished_at })
  })

  deferred = defer(problem)
  if expected.shortfall is some(short) {
    :missed(found) = deferred else panic("expected a miss")
    expect found.miss == miss_of(short)
    expect found.competitors.map(c => (Int(c.rank), c.updates, Int(c.first_release), Int(c.ticks)))
      == expected.competitors(short)
  } else {
    :valid(found) = deferred else panic("expected a valid schedule")
    run = found.run
    expect updates == expected.bookings.sorted_by(booking => booking.finish)
    expect run.free_ticks == expected.owners.count(owner => owner is none)
    for rank, reading in run.readings {
      expect reading.greatest_age_by(run.now) == model.greatest_age(updates, rank, problem.horizon)
    }

    if problem.ending is :repeats { check_three_rounds(problem.sensors, expected, run) }
  }

  deferred is :valid(_)
}

test "the measurements and the competitors are the model's" {
  seed = each(0..200)
  sensors = random_sensors(u64(seed), 8)
  _ = check_against_model(Problem {
    sensors,
    horizon: 300 + seed,
    window: 10_000,
    ending: each(Ending.all),
  })
}

test "they're the model's for every length of a short round" (seed: u64) {
  sensors = random_sensors(seed, 5)
  for extra_ticks in 0..12 {
    horizon = longest_lifetime(sensors) + extra_ticks
    _ = check_against_model(Problem { sensors, horizon, window: 10_000, ending: :repeats })
  }
}

test "an update that was released before a last update's span still competes" {
  sensors = model.sensors_of([(11, 3), (13, 3), (19, 3)])
  expect defer(Problem { sensors, horizon: 24, window: 100, ending: :repeats }) is :missed(found)
    and found.miss is Miss { kind: :last(12), earliest: 17, due_by: 24, .. }
    and found.competitors == [
      conflict.Competitor { rank: 0, updates: 1, first_release: 16, ticks: 2 },
      conflict.Competitor { rank: 1, updates: 1, first_release: 21, ticks: 3 },
    ]
}

test "they're the model's for hundreds of sensors too" {
  (percent, is_valid) = each((30, true), (90, true), (96, false), (110, false))
  sensors = model.controller_sensors(u64(percent), percent)
  problem = Problem { sensors, horizon: 6 * longest_lifetime(sensors), window: 10_000 }
  expect check_against_model(problem) == is_valid
}

test "and for a round of hundreds of sensors" {
  (percent, is_valid) = each((30, true), (75, false), (110, false))
  sensors = model.controller_sensors(u64(percent), percent)
  horizon = 3 * longest_lifetime(sensors)
  problem = Problem { sensors, horizon, window: 10_000, ending: :repeats }
  expect check_against_model(problem) == is_valid
}

fn method_for(pairs: [(Int, Int)]) -> Str {
  match solve(Problem { sensors: model.sensors_of(pairs), horizon: 3000, window: 1000 }).choice {
    :deferred(_) => "deferred"
    :fixed(_, _) => "fixed"
    :neither => "neither"
  }
}

test method_for {
  [(20, 3), (27, 1), (28, 2)] => "deferred"  // It leaves more time.
  [(7, 2), (11, 3), (30, 2)]  => "deferred"  // No fixed periods fit.
  [(10, 1)]                   => "deferred"  // It's a tie.
  [(11, 3), (18, 4), (20, 2)] => "fixed"     // They leave more time.
  [(11, 3), (14, 3), (30, 4)] => "fixed"     // Deferring misses.
  [(4, 2), (8, 3)]            => "neither"
}

test "whatever is chosen passes its replay" (seed: u64, extra_ticks: u8, window: u8) {
  sensors = random_sensors(seed, 20)
  problem = Problem { sensors, horizon: longest_lifetime(sensors) + 8 * Int(extra_ticks), window }
  solution = solve(problem)
  expect (solution.choice is :neither)
    == (solution.deferred is not :valid(_) and solution.fit is :no_room(_))
}

test "fixed periods for hundreds of sensors last far beyond the run that chose them" {
  percent = each(20, 35, 50)
  sensors = model.controller_sensors(u64(percent), percent)
  longest = longest_lifetime(sensors)
  :fixed(_, slots) = solve(Problem { sensors, horizon: longest, window: 0 }).choice else {
    panic("expected fixed periods")
  }

  var lengths = List<Int?>.filled(sensors.size, none)
  horizon = 200 * longest
  run = replay_timetable(Problem { sensors, horizon, window: 0 }, slots, (rank, update) => {
    length = update.finished_at - update.sampled_at
    if lengths[rank] is none { lengths[rank] = length }
    expect lengths[rank] == length or update.finished_at > horizon - longest
  })

  expect run.is_valid()
}

fn check_chosen_round(sensors: Sensors, extra_ticks: Int, window: Size) {
  problem = Problem {
    sensors,
    horizon: longest_lifetime(sensors) + extra_ticks,
    window,
    ending: :repeats,
  }

  var expected = model.best_round(sensors).map(slots => model.fixed_round(sensors, slots))
  deferred = model.deferred(sensors, problem.horizon, :repeats)
  if window > 0 and deferred.shortfall is none {
    (free, length) = expected.map(round => round.free_share()) else (0, 1)
    if deferred.free_share().0 * length >= free * problem.horizon { expected = deferred }
  }

  choice = solve(problem).choice
  expect (choice is :neither) == (expected is none)
  round = expected else return
  run = choice.run() else panic("expected a schedule")

  var updates = List<model.Booking>()
  each_update(problem, choice, (rank, update) => {
    updates.push(model.Booking { rank, release: update.sampled_at, finish: update.finished_at })
  })

  expect updates == round.bookings.sorted_by(booking => booking.finish)
  expect run.now == round.owners.size
  check_three_rounds(sensors, round, run)
}

test "the round that's chosen is the model's, and replays as it was measured" {
  seed = each(0..300)
  check_chosen_round(random_sensors(u64(seed), 6), seed % 50, each(0, 10_000))
}

test "so is the round for new sensors" (seed: u64, extra_ticks: u8) {
  for window in [0, 10_000] {
    check_chosen_round(random_sensors(seed, 8), extra_ticks, window)
  }
}
