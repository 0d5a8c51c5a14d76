test "a stream is rejoined once, if it's played within 250 ms of a cue that was held back" {
  ticks = each(0, 25, 26)
  var interruption = Interruption()
  if each(true, false) {
    interruption.record_cue(:off, 100)
  } else {
    expect not interruption.record_tick(:off, 100)
  }

  expect interruption.record_tick(:on, 100 + ticks) == (ticks <= 25)
  expect not interruption.record_tick(:on, 101 + ticks)
}
