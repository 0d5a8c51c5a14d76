// An accelerometer and a gyroscope in the cabin, and a tape measure, for tests. They work from
// README.md and the deck's poses alone, and share no arithmetic with the code that they check.
import vectors { Vec3, vec3 }
import ./axes { Axes }

const tick = 0.01  // seconds
const g = 9.80665

// Takes a direction in the cabin to the room, one plain turn at a time.
fn to_room(pose: Axes, v: Vec3<F64>) -> Vec3<F64> {
  (y, z) = turn(v.y, v.z, pose.roll)
  (down, x) = turn(z, v.x, pose.pitch)
  (forward, right) = turn(x, y, pose.yaw)
  vec3(forward, right, down)
}

fn turn(a: F64, b: F64, angle: F64) -> (F64, F64) {
  (a * angle.cos() - b * angle.sin(), a * angle.sin() + b * angle.cos())
}

// The cabin's nose, right wing and floor, as directions in the room.
fn cabin_axes(pose: Axes) -> List<Vec3<F64>> {
  [vec3(1.0, 0.0, 0.0), vec3(0.0, 1.0, 0.0), vec3(0.0, 0.0, 1.0)].map(v => to_room(pose, v))
}

// How fast the cabin is turning about its own axes, as a tick from `from` arrives at `to`. That's
// found from how those axes swing between a moment before and a moment after.
pub fn gyroscope(from: Axes, to: Axes) -> Vec3<F64> {
  moment = 0.01  // of a tick
  now = cabin_axes(to)
  (before, after) = (cabin_axes(to - (to - from) * moment), cabin_axes(to + (to - from) * moment))
  swing = List.filled_by(3, i => (after[i] - before[i]) / (2.0 * moment * tick))
  vec3(swing[1].dot(now[2]), swing[2].dot(now[0]), swing[0].dot(now[1]))
}

// What the pilot felt in the tick from `middle` to `later`, given three poses a tick apart.
pub fn felt(earlier: Axes, middle: Axes, later: Axes) -> Axes {
  push = (earlier - middle * 2.0 + later).linear() / (tick * tick) - vec3(0.0, 0.0, g)
  cabin = cabin_axes(middle)
  Axes.of(
    vec3(push.dot(cabin[0]), push.dot(cabin[1]), push.dot(cabin[2]) + g),
    (gyroscope(middle, later) - gyroscope(earlier, middle)) / tick,
  )
}

// In meters, clockwise from the nose.
pub fn leg_lengths(pose: Axes) -> List<F64> {
  spread = 2.0 * 2.0 + 1.5 * 1.5 - 2.0 * 2.0 * 1.5 * F64(40).to_radians().cos()
  height = (2.8 * 2.8 - spread).sqrt()
  [(10, 50), (110, 70), (130, 170), (230, 190), (250, 290), (350, 310)].map(((floor, deck)) => {
    (floor_x, floor_y) = turn(2.0, 0.0, F64(floor).to_radians())
    (deck_x, deck_y) = turn(1.5, 0.0, F64(deck).to_radians())
    top = pose.linear() + to_room(pose, vec3(deck_x, deck_y, 0.0))
    (top - vec3(floor_x, floor_y, height)).length()
  })
}
