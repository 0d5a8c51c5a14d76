import math { tau }

expect legs_for(Axes {}) == centered_legs

test "a move within the limits is made in full" {
  var rig = Rig {}
  expect rig.move(Axes { surge: 0.5 }) == 1.0
  expect rig.pose == Axes { surge: 0.005 }
}

test "a move that's too fast is slowed on every axis alike" {
  var rig = Rig {}
  expect rig.move(Axes { surge: 1.0, heave: -2.0 }) == 0.25
  expect rig.pose == Axes { surge: 0.0025, heave: -0.005 }
}

test "the legs stop at their ends, and can come back" {
  (speed, end) = each((-0.5, max_length), (0.5, min_length))
  var rig = Rig {}
  for _ in 0..300 { _ = rig.move(Axes { heave: speed }) }
  expect rig.legs.all(length => (length - end).abs() <= 1)
  expect rig.move(Axes { heave: -speed }) == 1.0
}

test "a tilted deck that runs into a leg's end never leaves its line" {
  velocity = Axes { surge: 0.1, sway: -0.05, heave: 0.2, roll: 0.04, pitch: -0.07, yaw: 0.03 }
  direction = each(1.0, -1.0)
  var rig = Rig {}, ticks_moved = 0.0
  for _ in 0..400 {
    ticks_moved += rig.move(velocity * direction)
    expect rig.pose.is_near(velocity * (direction * ticks_moved * tick_seconds), 1e-12)
  }

  expect rig.legs.count(length => length == min_length or length == max_length) == 1
}

test "a whole turn in one tick doesn't pass for standing still" {
  turn = each(Axes { roll: tau }, Axes { pitch: -tau }, Axes { yaw: tau })
  var rig = Rig {}
  expect rig.move(turn / tick_seconds) < 0.001
  expect rig.pose.is_near(Axes {}, 0.01)
}

test "a velocity that isn't a number moves nothing" {
  var rig = Rig {}
  expect rig.move(Axes { roll: each(F64.nan(), F64.infinity()) }) == 0.0
  expect rig == Rig {}
}

test "the legs always match the pose" (velocities: List<Axes>) {
  var rig = Rig {}
  for velocity in velocities {
    _ = rig.move(velocity)
    expect legs_for(rig.pose) == rig.legs
  }
}
