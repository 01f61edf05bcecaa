import ./helpers { check_three_rounds, collect_updates }
import ./model { random_sensors }
import ./sensors { Sensors, longest_lifetime }

fn method_for(pairs: [(Int, Int)]) -> Str {
  match solve(Problem { sensors: model.sensors_of(pairs), horizon: 3000, window: 1000 }).choice {
    :deferred(_) => "deferred"
    :fixed(_, _) => "fixed"
    :neither => "neither"
  }
}

test method_for {
  [(20, 3), (27, 1), (28, 2)] => "deferred"  // It leaves more time.
  [(7, 2), (11, 3), (30, 2)]  => "deferred"  // No fixed periods fit.
  [(10, 1)]                   => "deferred"  // It's a tie.
  [(11, 3), (18, 4), (20, 2)] => "fixed"     // They leave more time.
  [(11, 3), (14, 3), (30, 4)] => "fixed"     // Deferring misses.
  [(4, 2), (8, 3)]            => "neither"
}

test "whatever is chosen passes its replay" (seed: u64, extra_ticks: u8, window: u8) {
  sensors = random_sensors(seed, 20)
  problem = Problem { sensors, horizon: longest_lifetime(sensors) + 8 * Int(extra_ticks), window }
  solution = solve(problem)
  expect (solution.choice is :neither)
    == (solution.deferred is not :valid(_) and solution.fit is :no_room(_))
}

fn check_chosen_round(sensors: Sensors, extra_ticks: Int, window: Size) {
  problem = Problem {
    sensors,
    horizon: longest_lifetime(sensors) + extra_ticks,
    window,
    ending: :repeats,
  }

  var expected = model.best_round(sensors).map(slots => model.fixed_round(sensors, slots))
  deferred = model.deferred(sensors, problem.horizon, :repeats)
  if window > 0 and deferred.shortfall is none {
    (free, length) = expected.map(round => round.free_share()) else (0, 1)
    if deferred.free_share().0 * length >= free * problem.horizon { expected = deferred }
  }

  choice = solve(problem).choice
  expect (choice is :neither) == (expected is none)
  round = expected else return
  run = choice.run() else panic("expected a schedule")

  updates = collect_updates(add => each_update(problem, choice, add))
  expect updates == round.bookings.sorted_by(booking => booking.finish)
  expect run.now == round.owners.size
  check_three_rounds(sensors, round, run)
}

test "the round that's chosen is the model's, and replays as it was measured" {
  seed = each(0..300)
  check_chosen_round(random_sensors(u64(seed), 6), seed % 50, each(0, 10_000))
}

test "the round that's chosen is the model's for new sensors" (seed: u64, extra_ticks: u8) {
  for window in [0, 10_000] {
    check_chosen_round(random_sensors(seed, 8), extra_ticks, window)
  }
}
