// Tells whether one axis's cue is shaking. A swing is a time that the cue spends on one side of the
// push that has lasted, and a shake is one brief swing after another.

const longest_swing = 50  // ticks

// A swing's rebound is all that its jolts have beyond the cue's own size. A lone bump is given
// none. But in a shake it's what undoes the swing before, so a swing may have this many times as
// much as the recent ones that went its way, which are forgotten over about a second.
const growth = 2.0
const kept_per_tick = 0.99

pub type Shake {
  way: F64 = 0.0,          // the side that the cue is on, or 0 if it has never left the push
  ticks: Size = 0,         // how long it has been there
  brief_swings: Size = 0,  // how many came just before this one, up to two
  rebound: F64 = 0.0,      // summed over this swing's ticks, whether or not it was given
  // The largest rebounds of the recent swings.
  this_way: F64 = 0.0,
  other_way: F64 = 0.0,
}

pub fn Shake.new() -> Shake { Shake {} }

pub fn Shake.is_shaking(self) -> Bool { @brief_swings >= 1 and @ticks <= longest_swing }

// The end of a lone bump looks like a shake too, until the cue swings back once more.
pub fn Shake.is_surely_shaking(self) -> Bool { @brief_swings >= 2 and @is_shaking() }

// Returns how far beyond the cue's own size a jolt for this change may go.
pub fn Shake.rebound_allowed(self, change: F64) -> F64 {
  claim result >= 0.0

  swing = @swing_with(change)
  allowed = growth * swing.this_way - swing.rebound
  if allowed > 0.0 { allowed } else { 0.0 }
}

// Call this once for each tick. `change` is the cue less the push that has lasted.
pub fn Shake.record(edit self, cue: F64, change: F64) {
  self = @swing_with(change)
  @ticks += 1
  @rebound += max(change.abs() - cue.abs(), 0.0)
  @this_way *= kept_per_tick
  @other_way *= kept_per_tick
}

// Returns the swing that this change is part of, which may be a new one.
fn Shake.swing_with(self, change: F64) -> Shake {
  way = change.sign()
  if change == 0.0 or way == @way { return self }
  if @way == 0.0 or @ticks > longest_swing { return Shake { way } }
  Shake {
    way,
    brief_swings: if @brief_swings == 0 { 1 } else { 2 },
    this_way: @other_way,
    other_way: max(@this_way, @rebound),
  }
}
