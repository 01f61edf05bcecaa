// An update that has no release.
import ./sensors { Rank, Time }

// Which of its sensor's updates it is. Only a round has a last one, whose sample has to last until
// that tick of the next round.
pub type UpdateKind = first | next | last(lasts_until: Time)

// Of the ticks in the span `earliest..due_by`, only `free_ticks` were left, which is less than the
// update's cost. For a first update, that span is the first lifetime.
pub data Miss {
  rank: Rank,
  kind: UpdateKind,
  earliest: Time,
  due_by: Time,
  free_ticks: Time,

  // This is `earliest`, unless a last update had to be later for its sample to last.
  previous_finish: Time = 0,
}

// Whether the miss would be reported ahead of one by that sensor at that time.
pub fn Miss.comes_before(self, due_by: Time, rank: Rank) -> Bool {
  (@due_by, @rank) < (due_by, rank)
}
