// The chosen schedule's updates, in order of release. One update can be preempted for most of a
// run, so sorting the replay's would keep most of them. Instead, each finish is worked out ahead.
import ./deferral { Booking, Planner, is_rising, release_owns_its_tick, releases_of }
import ./deferred_replay { is_all_deferred }
import ./fixed_releases { FixedReleases }
import ./fixed_replay { is_fixed_run }
import ./fixed_runs { is_released_alone, takes_its_whole_slot }
import ./plans { Plan, agree, agree_where_done }
import ./problems { Problem }
import ./processor { Processor, Release }
import ./reach_search { DeferredSchedule }
import ./readings { Update }
import ./schedule { Choice }
import ./sensors { Rank, Time, max_ticks }
import ./timetable { Slot }

part proofs/by_release

// The updates that have been passed on, in order.
pub type Listed = ProofOnly<List<Booking>>

// Whether these are all the updates that the processor finished and no others, and each is released
// later than the one before. So none is there twice.
pub spec fn is_list_of(listed: [Booking], run: Processor) -> Bool {
  is_rising(releases_of(listed))
    and every booking: Booking { listed.has(booking) == has_finished(run, booking) }
}

pub spec fn has_finished(run: Processor, booking: Booking) -> Bool {
  booking.release.rank < run.readings.size
    and run.readings[booking.release.rank].history.has(booking.update())
}

// Passes each update to `on_release`. Nothing was stored, so this makes the releases again.
pub fn each_update<E>(
  problem: Problem,
  choice: Choice,
  on_release: fn(Rank, Update) fails E,
) -> Listed {
  // `solve` claims these conditions of whatever it chooses.
  claim if succeeds and choice is :deferred(chosen) and is_all_deferred(chosen.run, problem) {
    is_list_of(result, chosen.run)
  }

  claim if succeeds and choice is :fixed(run, slots) and is_fixed_run(run, slots, problem) {
    is_list_of(result, run)
  }

  match choice {
    :deferred(chosen) => each_deferred(problem, chosen, on_release)
    :fixed(run, slots) => each_fixed(problem, run, slots, on_release)
    :neither => proof_only([])
  }
}

fn each_deferred<E>(
  problem: Problem,
  chosen: DeferredSchedule,
  on_release: fn(Rank, Update) fails E,
) -> Listed {
  spec run = chosen.run
  claim if succeeds and is_all_deferred(run, problem) { is_list_of(result, run) }

  var bookings = chosen.bookings(problem), listed: Listed = proof_only([])
  while bookings.next() is some(booking) {
    invariant bookings.planner.is_for(problem) and listed == bookings.given

    pass_on(booking, on_release, edit listed)
  }

  if bookings.outcome() is not :planned(_) { panic("planning again didn't find the same schedule") }
  proof if is_all_deferred(run, problem) { plan_is_list_of(listed, run, bookings.planner, problem) }
  listed
}

fn each_fixed<E>(
  problem: Problem,
  run: Processor,
  slots: [Slot],
  on_release: fn(Rank, Update) fails E,
) -> Listed {
  spec is_sound = is_fixed_run(run, slots, problem)
  claim if succeeds and is_sound { is_list_of(result, run) }

  var releases = FixedReleases.new(problem.sensors, slots, run.now, problem.ending)
  var listed: Listed = proof_only([])
  while releases.next() is some(release) {
    invariant releases_of(listed) == releases.handed_out

    // Each update so far had the replay's finish, and was later than the one before.
    invariant if is_sound { is_part_of(listed, run) }

    booking = Booking { release, finish: fixed_finish(run, slots, release) }
    proof if is_sound { comes_next(listed, booking, run, slots, problem) }
    pass_on(booking, on_release, edit listed)
  }

  proof if is_sound { is_whole(listed, run) }
  listed
}

// An update takes its whole slot, unless it's one of the sensor's last two. A run that stops can
// leave out updates that would have preempted those, so their finishes come from the replay.
fn fixed_finish(run: Processor, slots: [Slot], release: Release) -> Time {
  reading = run.readings[release.rank]
  if reading.latest is some(last) and last.sampled_at == release.at { return last.finished_at }
  if reading.previous is some(update) and update.sampled_at == release.at {
    return update.finished_at
  }

  slot = slots[release.rank]
  release.at + slot.finish - slot.offset
}

// Claims can't name a closure's calls, so every update goes through here to be recorded.
fn pass_on<E>(booking: Booking, on_release: fn(Rank, Update) fails E, edit listed: Listed) {
  release = booking.release
  on_release(release.rank, Update { sampled_at: release.at, finished_at: booking.finish })
  listed = proof_only(listed + [booking])
}
