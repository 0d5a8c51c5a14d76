// Remembers the push that has lasted on one axis, and learns it again when it's in doubt.
import ./rig { tick_seconds }

// One instant of a cue doesn't show how much of it is a buffet. So the push is learned as the mean
// of a second's requests, and meanwhile the axis's jolts fade in.
const learning_ticks = 100

type Learned = Int where 0 <= it <= learning_ticks

pub type Lasting {
  // This has no gain, or a change of gain would look like a change in what the aircraft is doing,
  // and give a jolt.
  pub readonly push: F64 = 0.0,
  fade: F64? = none,  // as of the latest tick
  learned: Learned = learning_ticks,
}

pub fn Lasting.new() -> Lasting { Lasting {} }

// Call this once for each tick. `change` is the cue less the push.
pub fn Lasting.record(edit self, change: F64, fade: F64, is_shaking: Bool) {
  // The push has some of a buffet in it, which only the old fade would take out again.
  if is_shaking and @fade != fade { @learned = 0 }
  @fade = fade
  @push += change * tick_seconds / @memory(fade)
  @learned = min(@learned + 1, learning_ticks)
}

// Starts a second of learning, with this as the first guess.
pub fn Lasting.learn_from(edit self, push: F64) {
  @push = push
  @learned = 0
}

// The share of a jolt that's given, for how well the push is known.
pub fn Lasting.confidence(self) -> F64 {
  claim 0.0 <= result <= 1.0

  F64(@learned) / F64(learning_ticks)
}

// The seconds over which the push is averaged in this tick. While it's being learned, the nth
// request has a weight of n * (101 - n), so that a part of a swing at either end counts for little.
// A long fade would otherwise play what that left over for seconds.
fn Lasting.memory(self, fade: F64) -> F64 {
  n = @learned + 1
  if n > learning_ticks { return fade }
  weight = n * (learning_ticks + 1 - n)
  weight_so_far = n * (n + 1) * (3 * learning_ticks + 2 - 2 * n) / 6
  min(F64(weight_so_far) / F64(weight) * tick_seconds, fade)
}
