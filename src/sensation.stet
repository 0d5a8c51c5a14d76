// What the pilot feels. A sensation is an acceleration along and about the cabin's own axes, and is
// all zeros when the cabin is level and still.
import vectors { Vec3, vec3 }
import ./axes { Axes }
import ./geometry { attitude }
import ./rig { tick_seconds }

pub const gravity = 9.80665

// Returns what a tick felt like, if the deck's velocity changed from `before` to `after` in it.
pub fn felt(pose: Axes, before: Axes, after: Axes) -> Axes {
  acceleration = (after - before) / tick_seconds
  down = vec3(0.0, 0.0, gravity)
  push = attitude(pose).inverse().rotate(acceleration.linear() - down) + down
  turning = spin(pose + after * tick_seconds, after) - spin(pose, before)
  Axes.of(push, turning / tick_seconds)
}

// Returns what the pilot feels from the tilt alone.
pub fn at_rest(pose: Axes) -> Axes { felt(pose, Axes {}, Axes {}) }

// Returns the acceleration of the pose that adds `sensation` to what the pilot feels.
pub fn acceleration_for(pose: Axes, sensation: Axes) -> Axes {
  (sin_roll, cos_roll) = (pose.roll.sin(), pose.roll.cos())
  yaw = (sensation.pitch * sin_roll + sensation.yaw * cos_roll) / pose.pitch.cos()
  pitch = sensation.pitch * cos_roll - sensation.yaw * sin_roll
  roll = sensation.roll + yaw * pose.pitch.sin()
  Axes.of(attitude(pose).rotate(sensation.linear()), vec3(roll, pitch, yaw))
}

// Returns how fast the cabin turns about its own axes, as a gyroscope in it would read.
fn spin(pose: Axes, velocity: Axes) -> Vec3<F64> {
  (sin_roll, cos_roll) = (pose.roll.sin(), pose.roll.cos())
  level_yaw = velocity.yaw * pose.pitch.cos()
  vec3(
    velocity.roll - velocity.yaw * pose.pitch.sin(),
    velocity.pitch * cos_roll + level_yaw * sin_roll,
    level_yaw * cos_roll - velocity.pitch * sin_roll,
  )
}
