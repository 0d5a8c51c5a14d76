// The six ways that a rigid body can move.
import vectors { Vec3, vec3 }

pub type Axis = surge | sway | heave | roll | pitch | yaw

// A pose, a velocity or an acceleration, in meters, radians and seconds. The directions are an
// aircraft's: forward, right and down, and then right wing down, nose up and nose right.
pub data Axes {
  surge: F64 = 0.0,
  sway: F64 = 0.0,
  heave: F64 = 0.0,
  roll: F64 = 0.0,
  pitch: F64 = 0.0,
  yaw: F64 = 0.0,
}

pub Axes is vector

pub fn Axes.along(self, axis: Axis) -> F64 {
  match axis {
    :surge => @surge
    :sway => @sway
    :heave => @heave
    :roll => @roll
    :pitch => @pitch
    :yaw => @yaw
  }
}

pub fn Axes.linear(self) -> Vec3<F64> { vec3(@surge, @sway, @heave) }

pub fn Axes.angular(self) -> Vec3<F64> { vec3(@roll, @pitch, @yaw) }

pub fn Axes.array(self) -> [F64; 6] { [@surge, @sway, @heave, @roll, @pitch, @yaw] }

pub fn Axes.dot(self, other: Axes) -> F64 {
  @linear().dot(other.linear()) + @roll * other.roll + @pitch * other.pitch + @yaw * other.yaw
}

pub fn Axes.from(value: fn(Axis) -> F64) -> Axes {
  Axes {
    surge: value(:surge),
    sway: value(:sway),
    heave: value(:heave),
    roll: value(:roll),
    pitch: value(:pitch),
    yaw: value(:yaw),
  }
}

pub fn Axes.of(linear: Vec3<F64>, angular: Vec3<F64>) -> Axes {
  Axes {
    surge: linear.x,
    sway: linear.y,
    heave: linear.z,
    roll: angular.x,
    pitch: angular.y,
    yaw: angular.z,
  }
}

pub fn Axes.with_turn_scaled(self, share: F64) -> Axes {
  claim identical(result, Axes {
    ..self,
    roll: @roll * share,
    pitch: @pitch * share,
    yaw: @yaw * share,
  })

  Axes.of(@linear(), @angular() * share)
}

// Whether no axis differs by more than `tolerance`.
pub fn Axes.is_near(self, other: Axes, tolerance: F64) -> Bool {
  Axis.all.all(axis => (@along(axis) - other.along(axis)).abs() <= tolerance)
}

// Whether no axis is farther than `limit` from zero.
pub fn Axes.is_at_most(self, limit: F64) -> Bool {
  claim result == @is_within(limit, limit)

  @array().all(value => value.abs() <= limit)
}

// Whether every axis is a number, and is no larger than the limit for its kind.
pub spec fn Axes.is_within(self, linear: F64, angular: F64) -> Bool {
  @surge.abs() <= linear
    and @sway.abs() <= linear
    and @heave.abs() <= linear
    and @roll.abs() <= angular
    and @pitch.abs() <= angular
    and @yaw.abs() <= angular
}

pub spec fn Axes.has_nan(self) -> Bool {
  @surge.is_nan()
    or @sway.is_nan()
    or @heave.is_nan()
    or @roll.is_nan()
    or @pitch.is_nan()
    or @yaw.is_nan()
}
