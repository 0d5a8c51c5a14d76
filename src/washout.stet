// Splits what the aircraft does into a jolt, which the deck gives by moving, and a sustained push,
// which it gives by tilting.
import ./axes { Axes, Axis }
import ./pace { Timing, whole_tick }
import ./rebound { Aim }
import ./rig { tick_seconds }
import ./sensation
import ./settings { Settings }
import ./shake { Shake }
import ./tilting

// One instant of a cue doesn't show how much of it is a buffet. So when an axis's lasting push is
// in doubt, it's learned again as the mean of a second's requests, and meanwhile its jolts fade in.
const learning_ticks = 100

type Learned = Int where 0 <= it <= learning_ticks

// Remembers the part of the requests that has lasted. It keeps them as they were sent, with no
// gain, or a change of gain would look like a change in what the aircraft is doing, and give a
// jolt.
pub type Washout {
  sustained: Axes = Axes {},
  shakes: [Shake; 6] = [Shake(); 6],
  fade: Axes = Settings {}.fade,  // as of the latest tick
  learned: [Learned; 6] = [learning_ticks; 6],
}

pub fn Washout.new() -> Washout { Washout {} }

// Call this once for each tick.
pub fn Washout.record(edit self, request: Axes, settings: Settings, timing: Timing) {
  change = @change(request, timing)
  for at, axis in Axis.all {
    @shakes[at].record(request.along(axis), change.along(axis))

    // The lasting push has some of a buffet in it, which only the old fade would take out again.
    is_retuned = settings.fade.along(axis) != @fade.along(axis)
    if is_retuned and @shakes[at].is_shaking() { @learned[at] = 0 }
  }

  @fade = settings.fade
  @sustained += Axes.from(axis => change.along(axis) * tick_seconds / @memory(axis))
  for edit ticks in @learned { ticks = min(ticks + 1, learning_ticks) }
}

// The seconds over which the lasting push is averaged in this tick. While it's being learned, the
// nth request has a weight of n * (101 - n), so that a part of a swing at either end counts for
// little. A long fade would otherwise play what that left over for seconds.
fn Washout.memory(self, axis: Axis) -> F64 {
  (n, fade) = (@learned[Int(axis)] + 1, @fade.along(axis))
  if n > learning_ticks { return fade }
  weight = n * (learning_ticks + 1 - n)
  weight_so_far = n * (n + 1) * (3 * learning_ticks + 2 - 2 * n) / 6
  min(F64(weight_so_far) / F64(weight) * tick_seconds, fade)
}

// The share of a jolt that's given, for how well the lasting push is known.
fn Washout.confidence(self, axis: Axis) -> F64 {
  claim 0.0 <= result <= 1.0

  F64(@learned[Int(axis)]) / F64(learning_ticks)
}

// Returns the part of the tick's requests that's new. Once the next is overdue there's none, since
// this one may be the peak of a buffet that has long since passed.
fn Washout.change(self, request: Axes, timing: Timing) -> Axes {
  if timing.is_overdue { Axes {} } else { request - @sustained + timing.replaced }
}

pub fn Washout.is_turn_shaking(self) -> Bool {
  [Axis.roll, :pitch, :yaw].any(axis => @shakes[Int(axis)].is_shaking())
}

// For a request that has gone on unrecorded, so that none of it is new.
pub fn Washout.take_as_lasting(edit self, request: Axes) {
  claim @has_no_jolt_for(request)

  @sustained = request
  @learned = [0; 6]
  prove every axis: Axis {
    new = (request - @sustained + whole_tick.replaced).along(axis)
    not (new > 0.0) and not (new < 0.0)
  }
}

// Whether this request would give no jolt on any axis, at any pose and under any settings.
pub spec fn Washout.has_no_jolt_for(self, request: Axes) -> Bool {
  every pose: Axes, settings: Settings, axis: Axis {
    not (@jolt(request, pose, settings, whole_tick).along(axis).abs() > 0.0)
  }
}

// Returns the part of the request that's new, with its gain, and with its rebound limited.
pub fn Washout.jolt(self, request: Axes, pose: Axes, settings: Settings, timing: Timing) -> Axes {
  // Under any settings, a jolt goes the way that the aircraft's own cue has changed, or is nothing.
  // So there's none on an axis whose cue has all lasted.
  claim every axis: Axis {
    (given, new) = (result.along(axis), (request - @sustained + timing.replaced).along(axis))
    (if given > 0.0 { new > 0.0 }) and (if given < 0.0 { new < 0.0 })
  }

  // And it's no larger than that change, times the gain.
  claim every axis: Axis {
    new = (request - @sustained + timing.replaced).along(axis)
    not (result.along(axis).abs() > (new * settings.gain.along(axis)).abs())
  }

  // There's none while the next cue is overdue.
  claim if timing.is_overdue {
    every axis: Axis { not (result.along(axis).abs() > 0.0) }
  }

  (cue, mean) = (settings.with_gain(request), settings.with_gain(request + timing.replaced))
  (change, missing) = (@change(request, timing), cue - sensation.at_rest(pose))
  Axes.from(axis => {
    aim = Aim { cue: cue.along(axis), tick_mean: mean.along(axis), missing: missing.along(axis) }
    @jolt_on(axis, change.along(axis), settings.gain.along(axis), aim)
  })
}

fn Washout.jolt_on(self, axis: Axis, change: F64, gain: F64, aim: Aim) -> F64 {
  require 0.0 <= gain <= 2.0
  claim (if result > 0.0 { change > 0.0 }) and (if result < 0.0 { change < 0.0 })
  claim not (result.abs() > (change * gain).abs())

  rebound = @shakes[Int(axis)].rebound_allowed(change) * gain
  limited = aim.limit(change * gain, rebound)
  prove (if limited > 0.0 { change > 0.0 }) and (if limited < 0.0 { change < 0.0 })
  prove not (limited.abs() > (change * gain).abs())
  limited * @confidence(axis)
}

// Returns the pose that gives the lasting push, with its gain. A push that has ended asks for no
// tilt.
pub fn Washout.tilt(self, request: Axes, settings: Settings) -> Axes {
  push = Axes.from(axis => @push_left(axis, request))
  tilting.pose_for(settings.with_gain(push), steepest: settings.tilt)
}

// Returns the sustained push on one axis, or the request's size if that's smaller. A cue that's
// shaking only dips, and hasn't ended.
fn Washout.push_left(self, axis: Axis, request: Axes) -> F64 {
  (push, size) = (@sustained.along(axis), request.along(axis).abs())
  if @shakes[Int(axis)].is_surely_shaking() { push } else { push.clamp(-size, size) }
}
