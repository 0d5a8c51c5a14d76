import ./helpers { only }

// Returns the position and the velocity on one axis at each tick of half a minute's creeping.
fn creep_to_center(axis: Axis, position: F64, speed: F64) -> List<(F64, F64)> {
  var pose = only(axis, position)
  var velocity = only(axis, speed)
  var path = List<(F64, F64)>()
  for _ in 0..3000 {
    velocity += acceleration(pose, velocity, Axes {}) * tick_seconds
    pose += velocity * tick_seconds
    path.push((pose.along(axis), velocity.along(axis)))
  }

  path
}

test "the deck creeps back without swinging past center, and turns at under 2.5°/s" {
  axis = each(Axis.all)
  path = creep_to_center(axis, each(0.001, 0.04, 0.5), 0.0)
  limit = if axis is :roll | :pitch | :yaw { F64(2.5).to_radians() } else { 0.08 }
  expect path.all(((position, speed)) => position > -1e-9 and speed.abs() <= limit)
  expect path[path.size - 1].0 < 1e-9
}

test "the deck drifts no farther than its stopping distance" {
  axis = each(Axis.all)
  start = each(-0.4, -0.02, 0.0, 0.3)
  speed = each(0.001, 0.05, 0.3)
  stop = start + stopping_distance(Axes.from(_ => speed)).along(axis)
  expect creep_to_center(axis, start, speed)
    .all(((position, _)) => position <= max(stop, 0.0) + 1e-3)
}

test "the speed to stop within a distance uses up just that distance" {
  (axis, distance) = (each(Axis.all), each(-0.3, -1e-4, 0.0, 0.035, 0.6))
  speed = speed_to_stop_within(axis, distance)
  stop = speed * tick_seconds + stopping_distance(Axes.from(_ => speed)).along(axis)
  expect stop.is_near(distance, 1e-12)
}
