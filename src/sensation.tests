expect at_rest(Axes { surge: 0.3, heave: -0.2, yaw: 0.4 }).is_near(Axes {}, 1e-12)

test "leaning back feels like speeding up, and leaning right like a push to the left" {
  (along, lighter) = (gravity * F64(0.2).sin(), gravity * (1.0 - F64(0.2).cos()))
  expect at_rest(Axes { pitch: 0.2 }).is_near(Axes { surge: along, heave: lighter }, 1e-12)
  expect at_rest(Axes { roll: 0.2 }).is_near(Axes { sway: -along, heave: lighter }, 1e-12)
}

test "a level deck's acceleration is felt as it is" {
  sensation = felt(Axes {}, Axes { surge: 0.1 }, Axes { surge: 0.12, heave: -0.01, yaw: 0.005 })
  expect sensation.is_near(Axes { surge: 2.0, heave: -1.0, yaw: 0.5 }, 1e-9)
}

test "a tilted deck can still give a sensation along the cabin's own axes" {
  pose = Axes { roll: 0.2, pitch: -0.25, yaw: 0.3 }
  wanted = Axes { surge: 1.0, sway: -2.0, heave: 0.5, roll: 0.3, pitch: 0.2, yaw: -0.4 }
  sensation = felt(pose, Axes {}, acceleration_for(pose, wanted) * tick_seconds)
  expect (sensation - at_rest(pose)).is_near(wanted, 1e-4)
}
