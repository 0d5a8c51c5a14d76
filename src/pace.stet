// Keeps track of when a stream's cues come, to tell how much each counts in a tick, and when the
// next one is overdue.
import ./axes { Axes }

const grace = 2  // ticks
const ticks_to_get_in_step = 100

// The share of the tick that had gone when a packet came.
pub type Arrival = F64 where 0.0 <= it <= 1.0

// How a cue counts in one tick.
pub data Timing {
  replaced: Axes,    // what the cues that it replaced in this tick add to it
  is_overdue: Bool,  // whether the next cue should have come by now
}

// For silence, or a cue that's on time and has the tick to itself.
pub const whole_tick = Timing { replaced: Axes {}, is_overdue: false }

pub type Pace {
  // The ticks between the stream's latest cues. Cues that share a tick count as one.
  gap: Size? = none,
  gap_before: Size? = none,
  // A stream is in step while it sends one cue every so many ticks. This counts down to that.
  uneven_ticks: Size = 0,
  replaced: Axes = Axes {},  // in this tick so far
}

pub fn Pace.new() -> Pace { Pace {} }

// Call this when `cue` replaces `earlier`, which has been played for `age` ticks.
pub fn Pace.record(edit self, earlier: Axes, age: Size, cue: Axes, arrival: Arrival) {
  if not @is_overdue(age) { @replaced += (earlier - cue) * arrival }
  if @gap is some(gap) and age != gap { @uneven_ticks = ticks_to_get_in_step }
  if age > 0 {
    @gap_before = @gap
    @gap = age
  }
}

// How the running cue counts in this tick, if it has been played for `age` ticks. Out of step, each
// cue counts for the time that it ran. Rounding those times to whole ticks would favor some cues in
// a rhythm, which turns a fast vibration into a slow push. In step, rounding favors none.
pub fn Pace.timing(self, age: Size) -> Timing {
  Timing {
    replaced: if @uneven_ticks > 0 { @replaced } else { Axes {} },
    is_overdue: @is_overdue(age),
  }
}

pub fn Pace.end_tick(edit self) {
  @replaced = Axes {}
  if @uneven_ticks > 0 { @uneven_ticks -= 1 }
}

// Whether a cue that has been played for `age` ticks should have been replaced by now. It takes two
// long gaps to slow the pace, since a simulator that's pausing may send its last cue late.
fn Pace.is_overdue(self, age: Size) -> Bool {
  [@gap, @gap_before].any(known => known is some(gap) and age >= gap + grace)
}
