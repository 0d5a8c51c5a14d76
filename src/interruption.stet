// Tells whether a stream ran on while the motion was off. Such a stream isn't new, and playing it
// as if it were would give the pilot a jolt that the aircraft didn't have.
import ./platform { cue_lifetime }
import ./settings { Switch }

// A refused cue counts here. That's why this isn't part of the platform, which no refusal changes.
pub type Interruption {
  // When the motion switch last held a cue back, unless another has been played since.
  held_back_at: Size? = none,
}

pub fn Interruption.new() -> Interruption { Interruption {} }

// Call this when anyone's cue arrives, whether or not it's accepted.
pub fn Interruption.record_cue(edit self, motion: Switch, now: Size) {
  if motion is :off { @held_back_at = now }
}

// Call this before each tick that finds a cue running. Returns whether that cue is the first to be
// played of a stream that ran through the switch.
pub fn Interruption.record_tick(edit self, motion: Switch, now: Size) -> Bool {
  // A running cue is only held back by a tick, so turning the motion off and on between two is no
  // interruption.
  @record_cue(motion, now)
  motion is :on and @held_back_at.take() is some(tick) and now - tick <= cue_lifetime
}
