import ./axes { Axis }

const second = 100  // ticks

fn only(axis: Axis, size: F64) -> Axes {
  Axes.from(other => if other == axis { size } else { 0.0 })
}

// Returns what came of the last tick.
fn Motion.hold(edit self, request: Axes?, ticks: Int) -> Delivery {
  for _ in 1..ticks { _ = @step(request) }
  @step(request)
}

// Stops the requests, and checks the pose against what a pilot can feel until it's back at center.
fn Motion.expect_unnoticed_return(edit self) {
  for _ in 0..30 * second {
    (pose, before) = (@rig.pose, @velocity)
    _ = @step(none)
    velocity = (@rig.pose - pose) / tick_seconds
    expect (velocity - before).linear().max_abs_component() / tick_seconds < 0.1001
    for axis in [Axis.roll, :pitch, :yaw] {
      turn = velocity.along(axis).abs()
      expect turn.to_degrees() < 2.5 or turn < before.along(axis).abs()
    }
  }

  expect @rig.legs == rig.centered_legs
}

test "a brief jolt is given by moving, with hardly any tilt" {
  axis = each(Axis.surge, :sway, :heave)
  request = only(axis, each(1.0, -1.0))
  var motion = at_rest
  expect motion.step(request) == Delivery {}

  expect motion.hold(request, 9).error.is_near(Axes {}, 0.45)
  expect motion.rig.pose.along(axis) * request.along(axis) > 0.004
  for _ in 0..2 * second {
    _ = motion.step(Axes {})
    expect max(motion.rig.pose.roll.abs(), motion.rig.pose.pitch.abs()).to_degrees() < 0.1
  }
}

test "the start of a turn is given by turning" {
  axis = each(Axis.roll, :pitch, :yaw)
  var motion = at_rest
  expect motion.step(only(axis, 0.4)).error.is_near(Axes {}, 1e-9)
  expect motion.hold(only(axis, 0.4), 20).error.is_near(Axes {}, 0.2)
  expect motion.velocity.along(axis).to_degrees() > 3.0
}

test "a sustained push is given by tilting, from center" {
  request = each(Axes { surge: 1.0 }, Axes { sway: 1.0 }, Axes { surge: -1.0, sway: 0.5 })
  var motion = at_rest
  error = motion.hold(request, 20 * second).error
  expect error.surge.abs() < 1e-4 and error.sway.abs() < 1e-4
  expect motion.rig.pose.linear().length() < 1e-4
  expect sensation.at_rest(motion.rig.pose).is_near(request - error, 1e-4)
}

test "a sustained heave can't be given, and the error says so" {
  var motion = at_rest
  expect motion.hold(Axes { heave: -1.0 }, 20 * second).error.is_near(Axes { heave: -1.0 }, 1e-4)
}

test "a buffet is felt on top of a sustained heave" {
  var motion = at_rest
  _ = motion.hold(Axes { heave: -1.0 }, 20 * second)
  buffet = each(0.5, -0.5)
  expect motion.step(Axes { heave: buffet - 1.0 }).error.is_near(Axes { heave: -1.0 }, 1e-4)
}

test "the pilot doesn't notice the return after a jolt" {
  axis = each(Axis.all)
  var motion = at_rest
  _ = motion.hold(only(axis, 1.0), 10)
  motion.expect_unnoticed_return()
}

test "a bump isn't followed by one the other way" {
  var motion = at_rest
  _ = motion.hold(only(each(Axis.surge, :sway, :heave), 1.5), 10)
  for _ in 0..20 * second { expect motion.step(Axes {}).error.is_near(Axes {}, 0.11) }
  expect motion.rig.legs == rig.centered_legs
}

test "the end of a push is a jolt, unless the requests just stop" {
  var motion = at_rest
  _ = motion.hold(Axes { surge: 1.0 }, 20 * second)
  var cut = copy motion
  expect cut.step(Axes {}).error.surge.abs() < 1e-4
  motion.expect_unnoticed_return()
}
