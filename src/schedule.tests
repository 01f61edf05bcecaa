import ./by_release
import ./helpers { miss_of }
import ./misses { Miss }
import ./model { random_sensors }
import ./rounds { Ending }
import ./sensors { Sensors }

// Replays the round on the model's processor, and compares what `run` measured in just one.
fn check_three_rounds(sensors: Sensors, round: model.Schedule, run: Processor) {
  replayed = round.repeated(sensors, 3)
  for owners in replayed.owners.chunks(run.now) {
    expect owners.count(owner => owner is none) == run.free_ticks
  }

  for rank, sensor in sensors {
    age = model.greatest_age(replayed.bookings, rank, 3 * run.now)
    expect age <= sensor.lifetime and run.greatest_age(rank, :repeats) == age
  }
}

// Returns whether deferring was valid.
fn check_against_model(problem: Problem) -> Bool {
  expected = model.deferred(problem.sensors, problem.horizon, problem.ending)

  var updates = List<model.Booking>()
  _ = replay_plan(problem, full_reach, (rank, update) => {
    updates.push(model.Booking { rank, release: update.sampled_at, finish: update.finished_at })
  })

  deferred = defer(problem)
  if expected.shortfall is some(short) {
    :missed(found) = deferred else panic("expected a miss")
    expect found.miss == miss_of(short)
    expect found.competitors.map(c => (Int(c.rank), c.updates, Int(c.first_release), Int(c.ticks)))
      == expected.competitors(short)
  } else {
    :valid(run, _, _) = deferred else panic("expected a valid schedule")
    expect updates == expected.bookings.sorted_by(booking => booking.finish)
    expect run.free_ticks == expected.owners.count(owner => owner is none)
    for rank, reading in run.readings {
      expect reading.greatest_age_by(run.now) == model.greatest_age(updates, rank, problem.horizon)
    }

    if problem.ending is :repeats { check_three_rounds(problem.sensors, expected, run) }
  }

  deferred is :valid(_, _, _)
}

test "the measurements and the competitors are the model's" {
  seed = each(0..200)
  sensors = random_sensors(u64(seed), 8)
  _ = check_against_model(Problem {
    sensors,
    horizon: 300 + seed,
    window: 10_000,
    ending: each(Ending.all),
  })
}

test "they're the model's for every length of a short round" (seed: u64) {
  sensors = random_sensors(seed, 5)
  for extra_ticks in 0..12 {
    horizon = longest_lifetime(sensors) + extra_ticks
    _ = check_against_model(Problem { sensors, horizon, window: 10_000, ending: :repeats })
  }
}

test "an update that was released before a last update's span still competes" {
  sensors = model.sensors_of([(11, 3), (13, 3), (19, 3)])
  expect defer(Problem { sensors, horizon: 24, window: 100, ending: :repeats }) is :missed(found)
    and found.miss is Miss { kind: :last(12), earliest: 17, due_by: 24, .. }
    and found.competitors == [
      conflict.Competitor { rank: 0, updates: 1, first_release: 16, ticks: 2 },
      conflict.Competitor { rank: 1, updates: 1, first_release: 21, ticks: 3 },
    ]
}

test "they're the model's for hundreds of sensors too" {
  (percent, is_valid) = each((30, true), (90, true), (96, false), (110, false))
  sensors = model.controller_sensors(u64(percent), percent)
  problem = Problem { sensors, horizon: 6 * longest_lifetime(sensors), window: 10_000 }
  expect check_against_model(problem) == is_valid
}

test "and for a round of hundreds of sensors" {
  (percent, is_valid) = each((30, true), (75, false), (110, false))
  sensors = model.controller_sensors(u64(percent), percent)
  horizon = 3 * longest_lifetime(sensors)
  problem = Problem { sensors, horizon, window: 10_000, ending: :repeats }
  expect check_against_model(problem) == is_valid
}

fn method_for(pairs: [(Int, Int)]) -> Str {
  match solve(Problem { sensors: model.sensors_of(pairs), horizon: 3000, window: 1000 }).choice {
    :deferred(_, _) => "deferred"
    :fixed(_, _) => "fixed"
    :neither => "neither"
  }
}

test method_for {
  [(20, 3), (27, 1), (28, 2)] => "deferred"  // It leaves more time.
  [(7, 2), (11, 3), (30, 2)]  => "deferred"  // No fixed periods fit.
  [(10, 1)]                   => "deferred"  // It's a tie.
  [(11, 3), (18, 4), (20, 2)] => "fixed"     // They leave more time.
  [(11, 3), (14, 3), (30, 4)] => "fixed"     // Deferring misses.
  [(4, 2), (8, 3)]            => "neither"
}

test "whatever is chosen passes its replay" (seed: u64, extra_ticks: u8, window: u8) {
  sensors = random_sensors(seed, 20)
  problem = Problem { sensors, horizon: longest_lifetime(sensors) + 8 * Int(extra_ticks), window }
  solution = solve(problem)
  expect (solution.choice is :neither)
    == (solution.deferred is not :valid(_, _, _) and solution.fit is :no_room(_))
}

test "fixed periods for hundreds of sensors last far beyond the run that chose them" {
  percent = each(20, 35, 50)
  sensors = model.controller_sensors(u64(percent), percent)
  longest = longest_lifetime(sensors)
  :fixed(_, slots) = solve(Problem { sensors, horizon: longest, window: 0 }).choice else {
    panic("expected fixed periods")
  }

  var lengths = List<Int?>.filled(sensors.size, none)
  horizon = 200 * longest
  run = replay_timetable(Problem { sensors, horizon, window: 0 }, slots, (rank, update) => {
    length = update.finished_at - update.sampled_at
    if lengths[rank] is none { lengths[rank] = length }
    expect lengths[rank] == length or update.finished_at > horizon - longest
  })

  expect run.is_valid()
}

fn check_chosen_round(sensors: Sensors, extra_ticks: Int, window: Size) {
  problem = Problem {
    sensors,
    horizon: longest_lifetime(sensors) + extra_ticks,
    window,
    ending: :repeats,
  }

  var expected = model.best_round(sensors).map(slots => model.fixed_round(sensors, slots))
  deferred = model.deferred(sensors, problem.horizon, :repeats)
  if window > 0 and deferred.shortfall is none {
    (free, length) = expected.map(round => round.free_share()) else (0, 1)
    if deferred.free_share().0 * length >= free * problem.horizon { expected = deferred }
  }

  choice = solve(problem).choice
  expect (choice is :neither) == (expected is none)
  round = expected else return
  run = choice.run() else panic("expected a schedule")

  var updates = List<model.Booking>()
  each_update(problem, choice, (rank, update) => {
    updates.push(model.Booking { rank, release: update.sampled_at, finish: update.finished_at })
  })

  expect updates == round.bookings.sorted_by(booking => booking.finish)
  expect run.now == round.owners.size
  check_three_rounds(sensors, round, run)
}

test "the round that's chosen is the model's, and replays as it was measured" {
  seed = each(0..300)
  check_chosen_round(random_sensors(u64(seed), 6), seed % 50, each(0, 10_000))
}

test "so is the round for new sensors" (seed: u64, extra_ticks: u8) {
  for window in [0, 10_000] {
    check_chosen_round(random_sensors(seed, 8), extra_ticks, window)
  }
}

// A few fast sensors of any load, and 150 slow ones that take a tenth of what those leave. It's
// none if the fast ones leave under a twentieth.
fn with_slow_sensors(seed: u64) -> Sensors? {
  fast = random_sensors(seed, 4)
  :valid(run, _, _) = defer(Problem { sensors: fast, horizon: 3000, window: 3000 }) else return none
  if run.free_ticks < 150 { return none }

  cost = 4 + Int(seed % 5)
  spacing = 10 * cost * 3000 / run.free_ticks
  pairs = fast.map(sensor => (Int(sensor.lifetime), Int(sensor.cost)))
  model.sensors_of(pairs + List.filled_by(150, i => ((100 + i) * spacing, cost)))
}

// The most updates in a stretch without a free tick, after the stretch that has the first updates.
fn busiest_stretch(problem: Problem, choice: Choice) -> Int {
  var stretches: List<Int> = [0], busy_until = 0
  _ = by_release.each_update(problem, choice, (_, update) => {
    if update.sampled_at > busy_until { stretches.push(0) }
    stretches[stretches.size - 1] += 1
    busy_until = max(busy_until, update.finished_at)
  })

  stretches[1..].max() else panic("expected a free tick")
}

test "a window of a few busy stretches is enough, however many slow sensors there are" {
  sensors = with_slow_sensors(u64(each(0..40))) else return
  problem = Problem {
    sensors,
    horizon: 2 * longest_lifetime(sensors),
    window: 1_000_000,
    ending: each(Ending.all),
  }

  roomy = solve(problem)
  :deferred(expected, _) = roomy.choice else return
  window = 3 * busiest_stretch(problem, roomy.choice)
  expect defer(Problem { ..problem, window }) is :valid(run, _, _)
    and run.free_ticks == expected.free_ticks
}

// What deferring came to, without the count of bookings held or the reach.
fn gist(problem: Problem) -> (List<(Rank, Update)>, Conflict?)? {
  var updates = List<(Rank, Update)>()
  match defer(problem) {
    :valid(run, _, reach) => {
      each_update(problem, :deferred(run: run, reach: reach), (rank, update) => {
        updates.push((rank, update))
      })

      (updates, none)
    }
    :missed(found) => (updates, found)
    :window_full => none
  }
}

test "a window that's enough gives what every larger one does, whichever reach it takes" (
  seed: u64,
) {
  sensors = model.sensors_with_choices(seed)
  for ending in Ending.all {
    roomy = gist(Problem { sensors, horizon: 600, window: 600, ending })
    var was_enough = false
    for window in 0..50 {
      problem = Problem { sensors, horizon: 600, window, ending }
      was_enough = was_enough or defer_with_reach(problem, full_reach) is not some(:window_full)
      found = gist(problem)
      if was_enough or found is not none { expect found == roomy }
      was_enough = found is not none
    }
  }
}

test "a miss among the fast sensors needs no more window for each slow one" {
  // These alone need a window of 15.
  fast = [(8, 1), (101, 13), (107, 9), (115, 28)]
  slow = List.filled_by(each(0, 10, 50, 200), i => (400 + 30 * i, 2))
  problem = Problem { sensors: model.sensors_of(fast + slow), horizon: 100_000, window: 45 }
  expect defer(problem) is :missed(found)
    and found.miss is Miss { rank: 3, earliest: 733, due_by: 790, .. }
}
