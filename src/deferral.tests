import ./helpers { miss_of, pairs_of }
import ./model { random_sensors, sensors_of }
import ./sensors { Sensors, longest_lifetime }

const roomy = 1_000_000

fn planned(
  sensors: Sensors,
  horizon: Ticks,
  window: Size,
  ending: Ending = :stops,
  reach: Ticks = full_reach,
) -> (Outcome, List<Booking>) {
  var planner = Planner.new(Problem { sensors, horizon, window, ending }, reach)
  var bookings = List<Booking>(), due = List<Booking>(), most_held = 0
  loop {
    outcome = planner.advance(edit due)
    bookings.extend(due)
    most_held = max(most_held, due.size + planner.held.size)
    if outcome is some(:planned(reported)) { expect reported == most_held }
    if outcome is some(last) { return (last, bookings) }
  }
}

fn release_times(bookings: [Booking], rank: Rank) -> List<Time> {
  bookings.filter(booking => booking.release.rank == rank).map(booking => booking.release.at)
}

// After a miss, the planner needn't book less urgent updates that aren't due before it.
fn needed(bookings: [Booking], sensors: Sensors, outcome: Outcome) -> List<Booking> {
  :missed(miss) = outcome else return bookings

  var kept = List<Booking>(), expiries = sensors.map(sensor => Int(sensor.lifetime))
  for booking in bookings {
    release = booking.release
    if release.rank <= miss.rank or expiries[release.rank] < miss.due_by { kept.push(booking) }
    expiries[release.rank] = release.at + sensors[release.rank].lifetime
  }

  kept
}

fn booking_of(booking: model.Booking) -> Booking {
  Booking { release: Release { at: booking.release, rank: booking.rank }, finish: booking.finish }
}

// Compares the planner's bookings with the model's. Returns false if the window was too short to
// finish, though what came out until then must still be right.
fn check_plan(sensors: Sensors, horizon: Ticks, window: Size, ending: Ending) -> Bool {
  schedule = model.deferred(sensors, horizon, ending)
  end = schedule.shortfall?.due_by else horizon
  expected = schedule.bookings.filter(booking => booking.release < end).map(booking_of)

  (outcome, bookings) = planned(sensors, horizon, window, ending)
  if outcome is :gave_up(:window_full) {
    expect bookings == expected.first_items(bookings.size)
    expect schedule.bookings.size > window
    return false
  }

  handed_out = Set.of(bookings)
  expect bookings == expected.filter(booking => handed_out.has(booking))
  expect needed(bookings, sensors, outcome) == needed(expected, sensors, outcome)
  if schedule.shortfall is some(short) {
    expect outcome == :missed(miss_of(short))
  } else {
    expect outcome is :planned(most_held) and most_held <= window
  }

  true
}

test "works backward from each expiry, around the more urgent updates" {
  (outcome, bookings) = planned(sensors_of([(5, 1), (10, 2), (20, 2)]), 30, roomy)
  expect outcome is :planned(_)
  expect release_times(bookings, 0) == [0, 4, 8, 12, 16, 20, 24, 28]
  expect release_times(bookings, 1) == [1, 9, 17, 25]
  expect release_times(bookings, 2) == [3, 21]  // The first is preempted at 4.
  expect bookings[2] == Booking { release: Release { at: 3, rank: 2 }, finish: 6 }
}

test "the plan matches the model, however the window cuts the run into strides" {
  (seed, ending) = (each(0..150), each(Ending.all))
  sensors = random_sensors(u64(seed), 8)
  expect check_plan(sensors, 300 + seed, roomy, ending)
  for window in [0, 3, 8, 20, 50] { _ = check_plan(sensors, 300 + seed, window, ending) }
}

test "the plan matches the model on new sensors" (seed: u64, horizon: u8, window: u8) {
  sensors = random_sensors(seed, 20)
  ticks = longest_lifetime(sensors) + 4 * Int(horizon)
  for ending in Ending.all {
    expect check_plan(sensors, ticks, roomy, ending)
    _ = check_plan(sensors, ticks, window, ending)
  }
}

test "the plan matches the model on hundreds of sensors, in long strides and short ones" {
  percent = each(30, 75, 93, 96, 110)
  sensors = model.controller_sensors(u64(percent), percent)
  horizon = 6 * longest_lifetime(sensors)
  ending = each(Ending.all)
  expect check_plan(sensors, horizon, roomy, ending)
  expect check_plan(sensors, horizon, least_window(sensors, horizon, ending), ending)
  _ = check_plan(sensors, horizon, each(1, 2) * sensors.size, ending)
}

// The most bookings that are held if the edge only ever moves by a tick.
fn least_window(sensors: Sensors, horizon: Ticks, ending: Ending) -> Size {
  var planner = Planner.new(Problem { sensors, horizon, window: roomy, ending }, full_reach)
  var most_held = 0
  for edge in 1..=horizon {
    settled = planner.book_until(edge) catch _ { panic("the window is roomy") }
    most_held = max(most_held, planner.held.size)
    if planner.final_miss(settled) is not none { break }

    end = planner.earliest_miss?.miss.due_by else horizon
    var due = List<Booking>()
    planner.take_releases_before(min(settled, end), edit due)
    if settled >= end { break }
  }

  most_held
}

test "any window is enough that would be for a tick at a time" (seed: u64, spare: u8) {
  sensors = random_sensors(seed, 20)
  horizon = 3 * longest_lifetime(sensors)
  for ending in Ending.all {
    least = least_window(sensors, horizon, ending)
    for window in [least, least + 1, least + 2, least + spare] {
      expect check_plan(sensors, horizon, window, ending)
    }
  }
}

test "the least window is still enough when ticks are far shorter" {
  sensors = random_sensors(u64(each(0..30)), 8)
  horizon = 3 * longest_lifetime(sensors)
  scale = 1_000_000_000_000_003
  finer = sensors_of(sensors.map(sensor => (sensor.lifetime * scale, sensor.cost * scale)))
  ending = each(Ending.all)
  least = least_window(sensors, horizon, ending)
  (outcome, bookings) = planned(finer, horizon * scale, least, ending)
  (roomy_outcome, roomy_bookings) = planned(finer, horizon * scale, roomy, ending)
  expect outcome == roomy_outcome or (outcome, roomy_outcome) is (:planned(_), :planned(_))
  expect needed(bookings, finer, outcome) == needed(roomy_bookings, finer, outcome)
}

test "an update that costs more than its lifetime misses at once" {
  expect planned(sensors_of([(3, 4)]), 100, roomy).0
    == :missed(Miss { rank: 0, kind: :first, earliest: 0, due_by: 3, free_ticks: 3 })
}

test "a starved sensor is a miss, and doesn't fill the window" {
  expect planned(sensors_of([(2, 1), (5000, 2)]), 10_000, 16).0
    == :missed(Miss { rank: 1, kind: :first, earliest: 0, due_by: 5000, free_ticks: 0 })
}

test "a miss is found just the same with a slow sensor added" (seed: u64, share: u8) {
  sensors = random_sensors(seed, 8)
  horizon = 20_000
  :missed(miss) = planned(sensors, horizon, roomy).0 else return

  // The slow sensor's first update holds back every release, so leave room for those before the
  // miss.
  window = miss.due_by + 300
  with_slow = sensors_of(pairs_of(sensors) + [(horizon, 1 + 50 * Int(share))])
  expect planned(with_slow, horizon, window).0 == :missed(miss)
}

test "a short window is enough for a long run" {
  (outcome, bookings) = planned(sensors_of([(5, 1), (10, 2), (20, 2)]), 20_000, 12)
  expect outcome is :planned(_) and bookings.size > 8000
}

test "a long update needs a window for all that may preempt it" {
  sensors = sensors_of([(3, 1), (400, 50)])
  expect planned(sensors, 1000, 40).0 == :gave_up(:window_full)
  expect planned(sensors, 1000, 60).0 is :planned(_)
}

test "times stay exact at the largest size" {
  half = max_ticks / 2
  (outcome, bookings) = planned(sensors_of([(half, 1), (max_ticks - 1, 3)]), max_ticks, roomy)
  expect outcome is :planned(_)
  expect release_times(bookings, 0) == [0, half - 1, max_ticks - 2]
  expect release_times(bookings, 1) == [1, max_ticks - 4]
}

test "a round's last update takes its last ticks, and less urgent ones work around it" {
  (outcome, bookings) = planned(sensors_of([(11, 2), (13, 3), (18, 3)]), 24, roomy, :repeats)
  expect outcome is :planned(_)
  expect release_times(bookings, 0) == [0, 9, 18]

  // The sample from 12 would expire at 25, before 29.
  expect release_times(bookings, 1) == [2, 12, 21]
  expect release_times(bookings, 2) == [5, 16]
}

test "a sample that lasts just long enough gets no last update" {
  sensors = sensors_of([(10, 2)])
  expect release_times(planned(sensors, 16, roomy, :repeats).1, 0) == [0, 8]
  expect release_times(planned(sensors, 17, roomy, :repeats).1, 0) == [0, 8, 15]
  expect release_times(planned(sensors, 18, roomy, :repeats).1, 0) == [0, 8, 16]
}

test "a first update isn't a last one, even if it's due at the round's end" {
  expect planned(sensors_of([(3, 4)]), 3, roomy, :repeats).0
    == :missed(Miss { rank: 0, kind: :first, earliest: 0, due_by: 3, free_ticks: 3 })
}

test "a first update that takes a whole lifetime leaves no ticks for the last" {
  expect planned(sensors_of([(3, 3)]), 3, roomy, :repeats).0 == :missed(Miss {
    rank: 0,
    kind: :last(lasts_until: 3),
    earliest: 3,
    due_by: 3,
    free_ticks: 0,
    previous_finish: 3,
  })
}

// Whether each sensor with a longer lifetime than `reach` has every update after its first released
// within that many ticks of when it's due.
fn is_within_reach(schedule: model.Schedule, sensors: Sensors, reach: Ticks) -> Bool {
  var due_by = List<Int?>.filled(sensors.size, none)
  for booking in schedule.bookings {
    lifetime = sensors[booking.rank].lifetime
    if lifetime > reach and due_by[booking.rank] is some(due) and due - booking.release > reach {
      return false
    }

    due_by[booking.rank] = min(booking.release + lifetime, schedule.owners.size)
  }

  true
}

fn check_each_reach(sensors: Sensors, horizon: Ticks, ending: Ending) {
  schedule = model.deferred(sensors, horizon, ending)
  end = schedule.shortfall?.due_by else horizon
  expected = schedule.bookings.map(booking_of).filter(booking => booking.release.at < end)
  for reach in 1..=longest_lifetime(sensors) {
    (outcome, bookings) = planned(sensors, horizon, roomy, ending, reach)
    if schedule.shortfall is none {
      expect (outcome is :planned(_)) == is_within_reach(schedule, sensors, reach)
    }

    if outcome is :gave_up(:overreached) { continue }
    if schedule.shortfall is some(short) { expect outcome == :missed(miss_of(short)) }
    expect needed(bookings.filter(booking => booking.release.at < end), sensors, outcome)
      == needed(expected, sensors, outcome)
  }
}

test "a reach changes no release or miss, and fails only if it's too short" (seed: u64) {
  for sensors in [random_sensors(seed, 8), model.sensors_with_choices(seed)] {
    for ending in Ending.all { check_each_reach(sensors, 400, ending) }
  }
}

test "with any reach, a window that's enough gives the same outcome as every larger one" {
  (seed, ending) = (each(0..100), each(Ending.all))
  sensors = random_sensors(u64(seed), 8)
  for reach in [3, 6, 12, 24] {
    outcomes = List.filled_by(30, window => planned(sensors, 300, window, ending, reach).0)
    last = outcomes[outcomes.size - 1]
    for outcome in outcomes[outcomes.count(outcome => outcome is :gave_up(:window_full))..] {
      expect outcome == last or (outcome, last) is (:planned(_), :planned(_))
    }
  }
}

test "a miss isn't returned while an update that overreaches could cause an earlier one" {
  // The fourth sensor misses at 101. But before that the last has no room, because the fifth's
  // update that's due later takes its ticks.
  sensors = sensors_of([(13, 2), (17, 4), (21, 3), (29, 3), (89, 7), (92, 2)])
  expect planned(sensors, 1000, roomy).0 is :missed(Miss { rank: 5, due_by: 92, .. })
  expect planned(sensors, 1000, each(0..40), :stops, 29).0 is :gave_up(_)
}
