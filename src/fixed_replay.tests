import ./model
import ./schedule
import ./sensors { longest_lifetime }

test "fixed periods for hundreds of sensors last far beyond the run that chose them" {
  percent = each(20, 35, 50)
  sensors = model.controller_sensors(u64(percent), percent)
  longest = longest_lifetime(sensors)
  :fixed(_, slots) = schedule.solve(Problem { sensors, horizon: longest, window: 0 }).choice else {
    panic("expected fixed periods")
  }

  var lengths = List<Int?>.filled(sensors.size, none)
  horizon = 200 * longest
  run = replay_timetable(Problem { sensors, horizon, window: 0 }, slots, (rank, update) => {
    length = update.finished_at - update.sampled_at
    if lengths[rank] is none { lengths[rank] = length }
    expect lengths[rank] == length or update.finished_at > horizon - longest
  })

  expect run.is_valid()
}
