import ./instruments

expect at_rest(Axes { surge: 0.3, heave: -0.2, yaw: 0.4 }).is_near(Axes {}, 1e-12)

test "leaning back feels like speeding up, and leaning right like a push to the left" {
  (along, lighter) = (gravity * F64(0.2).sin(), gravity * (1.0 - F64(0.2).cos()))
  expect at_rest(Axes { pitch: 0.2 }).is_near(Axes { surge: along, heave: lighter }, 1e-12)
  expect at_rest(Axes { roll: 0.2 }).is_near(Axes { sway: -along, heave: lighter }, 1e-12)
}

test "a level deck's acceleration is felt as it is" {
  sensation = felt(Axes {}, Axes { surge: 0.1 }, Axes { surge: 0.12, heave: -0.01, yaw: 0.005 })
  expect sensation.is_near(Axes { surge: 2.0, heave: -1.0, yaw: 0.5 }, 1e-9)
}

test "a tilted deck can still give a sensation along the cabin's own axes" {
  pose = Axes { roll: 0.2, pitch: -0.25, yaw: 0.3 }
  wanted = Axes { surge: 1.0, sway: -2.0, heave: 0.5, roll: 0.3, pitch: 0.2, yaw: -0.4 }
  sensation = felt(pose, Axes {}, acceleration_for(pose, wanted) * tick_seconds)
  expect (sensation - at_rest(pose)).is_near(wanted, 1e-4)
}

// Each axis is from -0.5 to 0.5.
fn spread_over_axes(values: [i8; 6]) -> Axes { Axes.from(axis => F64(values[Int(axis)]) / 256.0) }

fn expect_instruments_agree(pose: Axes, before: Axes, after: Axes) {
  measured = instruments.felt(pose - before * tick_seconds, pose, pose + after * tick_seconds)
  expect felt(pose, before, after).is_near(measured, 1e-6)
}

test "a steady turn about two axes at once is felt about the third" {
  turning = Axes { roll: 0.3, pitch: 0.2 }
  expect felt(Axes {}, turning, turning).yaw.is_near(-0.3 * 0.2, 1e-6)
  expect_instruments_agree(Axes {}, turning, turning)
}

test "any tick is felt as instruments in the cabin would read it" (
  pose: [i8; 6],
  before: [i8; 6],
  after: [i8; 6],
) {
  expect_instruments_agree(
    spread_over_axes(pose),
    spread_over_axes(before),
    spread_over_axes(after),
  )
}
