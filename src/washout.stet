// Splits what the aircraft does into a jolt, which the deck gives by moving, and a sustained push,
// which it gives by tilting.
import ./axes { Axes, Axis }
import ./lasting { Lasting }
import ./pace { Timing, whole_tick }
import ./rebound { Aim }
import ./sensation
import ./settings { Settings }
import ./shake { Shake }
import ./tilting

// All that's remembered of the requests on one axis.
type Channel { lasting: Lasting = Lasting(), shake: Shake = Shake() }

pub type Washout { channels: [Channel; 6] = [Channel {}; 6] }

pub fn Washout.new() -> Washout { Washout {} }

// Call this once for each tick.
pub fn Washout.record(edit self, request: Axes, settings: Settings, timing: Timing) {
  change = @change(request, timing)
  for at, axis in Axis.all {
    @channels[at].record(request.along(axis), change.along(axis), settings.fade.along(axis))
  }
}

// Returns the part of the request that's new, with its gain, and with its rebound limited.
pub fn Washout.jolt(self, request: Axes, pose: Axes, settings: Settings, timing: Timing) -> Axes {
  // Under any settings, a jolt goes the way that the aircraft's own cue has changed, or is nothing.
  // So there's none on an axis whose cue has all lasted.
  claim every axis: Axis {
    new = request.along(axis) - @channels[Int(axis)].lasting.push + timing.replaced.along(axis)
    (if result.along(axis) > 0.0 { new > 0.0 }) and (if result.along(axis) < 0.0 { new < 0.0 })
  }

  // And it's no larger than that change, times the gain.
  claim every axis: Axis {
    new = request.along(axis) - @channels[Int(axis)].lasting.push + timing.replaced.along(axis)
    not (result.along(axis).abs() > (new * settings.gain.along(axis)).abs())
  }

  // There's none while the next cue is overdue.
  claim if timing.is_overdue {
    every axis: Axis { not (result.along(axis).abs() > 0.0) }
  }

  (cue, mean) = (settings.with_gain(request), settings.with_gain(request + timing.replaced))
  (change, missing) = (@change(request, timing), cue - sensation.at_rest(pose))
  Axes.from(axis => {
    aim = Aim { cue: cue.along(axis), tick_mean: mean.along(axis), missing: missing.along(axis) }
    @channels[Int(axis)].jolt(change.along(axis), settings.gain.along(axis), aim)
  })
}

// Returns the pose that gives the lasting push, with its gain. A push that has ended asks for no
// tilt.
pub fn Washout.tilt(self, request: Axes, settings: Settings) -> Axes {
  push = Axes.from(axis => @channels[Int(axis)].push_left(request.along(axis)))
  tilting.pose_for(settings.with_gain(push), steepest: settings.tilt)
}

pub fn Washout.is_turn_shaking(self) -> Bool {
  [Axis.roll, :pitch, :yaw].any(axis => @channels[Int(axis)].shake.is_shaking())
}

// For a request that has gone on unrecorded, so that none of it is new. It's only a first guess at
// the lasting push, so every axis starts a second of learning.
pub fn Washout.rejoin(edit self, request: Axes) {
  claim @has_no_jolt_for(request)

  for at, axis in Axis.all { @channels[at].lasting.learn_from(request.along(axis)) }
}

// Whether this request would give no jolt on any axis, at any pose and under any settings.
pub spec fn Washout.has_no_jolt_for(self, request: Axes) -> Bool {
  every pose: Axes, settings: Settings, axis: Axis {
    not (@jolt(request, pose, settings, whole_tick).along(axis).abs() > 0.0)
  }
}

// Returns the part of the tick's requests that's new. Once the next is overdue there's none, since
// this one may be the peak of a buffet that has long since passed.
fn Washout.change(self, request: Axes, timing: Timing) -> Axes {
  if timing.is_overdue { return Axes {} }
  request - Axes.from(axis => @channels[Int(axis)].lasting.push) + timing.replaced
}

fn Channel.record(edit self, cue: F64, change: F64, fade: F64) {
  @shake.record(cue, change)
  @lasting.record(change, fade, is_shaking: @shake.is_shaking())
}

fn Channel.jolt(self, change: F64, gain: F64, aim: Aim) -> F64 {
  require 0.0 <= gain <= 2.0
  claim (if result > 0.0 { change > 0.0 }) and (if result < 0.0 { change < 0.0 })
  claim not (result.abs() > (change * gain).abs())

  limited = aim.limit(change * gain, rebound: @shake.rebound_allowed(change) * gain)
  prove (if limited > 0.0 { change > 0.0 }) and (if limited < 0.0 { change < 0.0 })
  prove not (limited.abs() > (change * gain).abs())
  limited * @lasting.confidence()
}

// Returns the lasting push, or the cue's size if that's smaller. A cue that's shaking only dips,
// and hasn't ended.
fn Channel.push_left(self, cue: F64) -> F64 {
  push = @lasting.push
  if @shake.is_surely_shaking() { push } else { push.clamp(-cue.abs(), cue.abs()) }
}
