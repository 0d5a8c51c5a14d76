import ./axes { Axis }
import ./helpers { only }
import ./instruments

fn are_near(lengths: [F64; leg_count], expected: [F64; leg_count]) -> Bool {
  every leg in 0..leg_count { (lengths[leg] - expected[leg]).abs() < 1e-6 }
}

expect are_near(leg_lengths(Axes {}), [2.8; leg_count])

test "sinking shortens every leg, as Pythagoras says" {
  span_squared = 2.0 * 2.0 + 1.5 * 1.5 - 2.0 * 2.0 * 1.5 * F64(40).to_radians().cos()
  height = (2.8 * 2.8 - span_squared).sqrt() - 0.3
  expected = (span_squared + height * height).sqrt()
  expect are_near(leg_lengths(Axes { heave: 0.3 }), [expected; leg_count])
}

test "raising the nose lengthens the front legs and shortens the back ones" {
  legs = leg_lengths(Axes { pitch: 0.1 })
  expect legs[0] > 2.88 and legs[2] < 2.7
  expect are_near(legs, [legs[5], legs[4], legs[3], legs[2], legs[1], legs[0]])
}

test "dropping the right wing shortens the legs on the right" {
  legs = leg_lengths(Axes { roll: 0.1 })
  expect legs[..3].all(length => length < 2.8) and legs[3..].all(length => length > 2.8)
}

test "leverage says what a nudge does to each leg" {
  pose = Axes { surge: 0.2, sway: -0.1, heave: 0.1, roll: 0.15, pitch: -0.2, yaw: 0.3 }
  axis = each(Axis.all)
  nudged = pose + only(axis, 1e-7)
  expect are_near(
    per_leg(leg => leverage(pose)[leg].along(axis)),
    per_leg(leg => (leg_lengths(nudged)[leg] - leg_lengths(pose)[leg]) / 1e-7),
  )
}

test "any pose has the lengths that a tape measure finds" (values: [i8; 6]) {
  pose = Axes.from(axis => F64(values[Int(axis)]) / 200.0)
  measured = instruments.leg_lengths(pose)
  expect are_near(leg_lengths(pose), per_leg(leg => measured[leg]))
}
