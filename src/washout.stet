// Splits what the aircraft does into a jolt, which the deck gives by moving, and a sustained push,
// which it gives by tilting.
import vectors { vec2 }
import ./axes { Axes, Axis }
import ./rig { tick_seconds }
import ./sensation { gravity }

const max_tilt = F64(15).to_radians()

// A jolt fades over about this many seconds.
table fade_time(axis: Axis) -> F64 {
  :surge or :sway or :heave => 0.25
  :roll or :pitch or :yaw   => 1.0
}

// Remembers the part of the requests that has lasted.
pub type Washout { sustained: Axes = Axes {} }

pub fn Washout.new() -> Washout { Washout {} }

// Call this once for each tick.
pub fn Washout.record(edit self, request: Axes) {
  @sustained += Axes.from(
    axis => (request - @sustained).along(axis) * tick_seconds / fade_time(axis)
  )
}

// Returns the part of the request that's new. It's only larger than the request where that cancels
// a leftover tilt. Otherwise every bump would be followed by one the other way, which the aircraft
// never had.
pub fn Washout.jolt(self, request: Axes, pose: Axes) -> Axes {
  (change, missing) = (request - @sustained, request - sensation.at_rest(pose))
  Axes.from(axis => {
    (size, gap) = (request.along(axis).abs(), missing.along(axis))
    change.along(axis).clamp(min(-size, gap), max(size, gap))
  })
}

// Returns the pose at which gravity feels like the sustained push, or like as much of it as the
// steepest tilt can give in the same direction. A push that has ended asks for no tilt.
pub fn Washout.tilt(self, request: Axes) -> Axes {
  push = no_larger_than(@sustained, request)
  wanted = vec2(push.surge, push.sway) / gravity
  lean = wanted * (max_tilt.sin() / max(wanted.length(), max_tilt.sin()))
  pitch = lean.x.asin()
  Axes { pitch, roll: (-lean.y / pitch.cos()).asin() }
}

fn no_larger_than(values: Axes, bounds: Axes) -> Axes {
  Axes.from(axis => values.along(axis).clamp(-bounds.along(axis).abs(), bounds.along(axis).abs()))
}
