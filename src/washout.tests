fn Washout.hold(edit self, request: Axes, seconds: F64) {
  for _ in 0..(seconds / tick_seconds).round().to_int_clamped(0, 10_000) { @record(request) }
}

test "a jolt fades over a quarter of a second, and the start of a turn over one" {
  axis = each(Axis.all)
  request = Axes.from(other => if other == axis { 1.0 } else { 0.0 })
  var washout = Washout()
  expect washout.jolt(request, Axes {}) == request

  washout.hold(request, if axis is :roll | :pitch | :yaw { 1.0 } else { 0.25 })
  expect washout.jolt(request, Axes {}).is_near(request * F64(-1).exp(), 0.01)
}
