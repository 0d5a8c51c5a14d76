// Keeps a jolt to about the size of its cue. A jolt is a cue's change, so without this every bump
// would be followed by one the other way as it ended, which the aircraft never had.

// What the pilot is meant to feel on one axis. Each of these has its gain already.
pub data Aim {
  cue: F64,        // the running cue
  tick_mean: F64,  // the mean of the cues that ran in this tick
  missing: F64,    // what the deck's tilt leaves of the running cue
}

// Returns as much of the jolt as may be given. `rebound` is how far a shake lets it go beyond the
// cue's own size.
pub fn Aim.limit(self, jolt: F64, rebound: F64) -> F64 {
  size = @cue.abs() + rebound

  // It may go farther to cancel a leftover tilt, or to give a bump that ended within the tick, but
  // only in the direction that those need.
  lowest = min(min(-size, @missing), @tick_mean)
  highest = max(max(size, @missing), @tick_mean)
  jolt.clamp(lowest, highest)
}
