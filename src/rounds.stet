// What's different about a run that is one round of many.

// What the controller does at the end of a run. If it repeats, the run is a round.
pub type Ending = stops | repeats
