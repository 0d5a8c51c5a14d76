// Keeps track of how often a stream's cues come, to tell when the next one is overdue.

const grace = 2  // ticks

// The ticks between a stream's latest cues. Cues that share a tick count as one.
pub type Pace { gap: Size? = none, gap_before: Size? = none }

pub fn Pace.new() -> Pace { Pace {} }

// Call this when a cue replaces one that has been played for `age` ticks.
pub fn Pace.record(edit self, age: Size) {
  if age > 0 { self = Pace { gap: age, gap_before: @gap } }
}

// Whether a cue that has been played for `age` ticks should have been replaced by now. It takes two
// long gaps to slow the pace, since a simulator that's pausing may send its last cue late.
pub fn Pace.is_overdue(self, age: Size) -> Bool {
  [@gap, @gap_before].any(known => known is some(gap) and age >= gap + grace)
}
