// Where the legs are fixed, and how long each has to be for a pose. A pose is measured from center,
// where the deck is level and every leg is halfway out.
import vectors { Vec3, vec3 }
import extra/space { Quat }
import ./axes { Axes }

pub const leg_count = 6

pub type Leg = Int where 0 <= it < leg_count

const center_length = 2.8
const floor_radius = 2.0
const deck_radius = 1.5

// Each leg's joints, in degrees clockwise from the nose as seen from above.
const floor_bearings = [10.0, 110.0, 130.0, 230.0, 250.0, 350.0]
const deck_bearings = [50.0, 70.0, 170.0, 190.0, 290.0, 310.0]

const deck_joints = per_leg(leg => on_circle(deck_radius, deck_bearings[leg], 0.0))

const floor_joints = per_leg(leg => on_circle(floor_radius, floor_bearings[leg], center_height()))

pub fn per_leg<T>(value: fn(Leg) -> T) -> [T; leg_count] {
  [value(0), value(1), value(2), value(3), value(4), value(5)]
}

fn on_circle(radius: F64, bearing: F64, depth: F64) -> Vec3<F64> {
  vec3(radius * bearing.to_radians().cos(), radius * bearing.to_radians().sin(), depth)
}

fn center_height() -> F64 {
  span =
    on_circle(deck_radius, deck_bearings[0], 0.0) - on_circle(floor_radius, floor_bearings[0], 0.0)
  (center_length * center_length - span.length_squared()).sqrt()
}

// The rotation that takes a direction in the cabin to the same direction in the room.
pub fn attitude(pose: Axes) -> Quat<F64> { Quat.from_euler(:zyx, pose.yaw, pose.pitch, pose.roll) }

// From the leg's joint on the floor to its joint on the deck, in the room's axes.
pub fn leg_vector(pose: Axes, leg: Leg) -> Vec3<F64> {
  pose.linear() + attitude(pose).rotate(deck_joints[leg]) - floor_joints[leg]
}

// In meters.
pub fn leg_length(pose: Axes, leg: Leg) -> F64 { leg_vector(pose, leg).length() }

pub fn leg_lengths(pose: Axes) -> [F64; leg_count] {
  claim every leg in 0..leg_count { identical(result[leg], leg_length(pose, leg)) }

  per_leg(leg => leg_length(pose, leg))
}

// Returns how fast each leg lengthens as the pose changes along each axis.
pub fn leverage(pose: Axes) -> [Axes; leg_count] {
  turn = attitude(pose)
  roll_axis = turn.rotate(vec3(1.0, 0.0, 0.0))
  pitch_axis = vec3(-pose.yaw.sin(), pose.yaw.cos(), 0.0)
  per_leg(leg => {
    arm = turn.rotate(deck_joints[leg])
    span = pose.linear() + arm - floor_joints[leg]
    direction = span / span.length()
    moment = arm.cross(direction)
    Axes.of(direction, vec3(moment.dot(roll_axis), moment.dot(pitch_axis), moment.z))
  })
}
