fn Shake.hold(edit self, change: F64, ticks: Int) {
  for _ in 0..ticks { @record(change, change) }
}

test "a cue is shaking for half a second after a swing of up to half a second" {
  (way, ticks) = (each(1.0, -1.0), each(1, 50, 51))
  var shake = Shake()
  shake.hold(0.0, each(0, 100))
  shake.hold(way, ticks)
  expect not shake.is_shaking()

  for _ in 0..50 {
    shake.hold(-way, 1)
    expect shake.is_shaking() == (ticks <= 50)
  }

  shake.hold(each(-way, 0.0), 1)
  expect not shake.is_shaking()
}
