// Tells whether one axis's cue is shaking. A swing is a time that the cue spends on one side of the
// push that has lasted, and a shake is one brief swing after another.

const longest_swing = 50  // ticks

pub type Shake {
  way: F64 = 0.0,   // the side that the cue is on, or 0 if it has never left the push
  ticks: Size = 0,  // how long it has been there
  follows_brief_swing: Bool = false,
}

pub fn Shake.new() -> Shake { Shake {} }

pub fn Shake.is_shaking(self) -> Bool { @follows_brief_swing and @ticks <= longest_swing }

// Call this once for each tick, with the cue less the push that has lasted.
pub fn Shake.record(edit self, change: F64) {
  if change != 0.0 and change.sign() != @way {
    self = Shake {
      way: change.sign(),
      follows_brief_swing: @way != 0.0 and @ticks <= longest_swing,
    }
  }

  @ticks += 1
}
