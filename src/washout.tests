import math { tau }
import ./axes { Axis }
import ./helpers { only }
import ./rig { tick_seconds }

fn Washout.hold(edit self, request: Axes, seconds: F64, settings: Settings = Settings {}) {
  for _ in 0..(seconds / tick_seconds).round().to_int_clamped(0, 10_000) {
    @record(request, settings, whole_tick)
  }
}

fn Washout.jolt_at_center(self, request: Axes, settings: Settings) -> Axes {
  @jolt(request, Axes {}, settings, whole_tick)
}

test "a jolt fades over a quarter of a second, and the start of a turn over one" {
  axis = each(Axis.all)
  request = only(axis, 1.0)
  var washout = Washout()
  expect washout.jolt_at_center(request, Settings {}) == request

  washout.hold(request, if axis is :roll | :pitch | :yaw { 1.0 } else { 0.25 })
  expect washout.jolt_at_center(request, Settings {}).is_near(request * F64(-1).exp(), 0.01)
}

test "each axis's jolt has its own gain, and fades over its own time" {
  axis = each(Axis.all)
  gain = Axes { surge: 0.5, sway: 2.0, heave: 0.0, roll: 1.5, pitch: 0.25, yaw: 1.0 }
  fade = Axes { surge: 5.0, sway: 0.5, heave: 1.0, roll: 0.3, pitch: 2.0, yaw: 3.0 }
  (request, settings) = (Axes.from(_ => -1.0), Settings { gain, fade })
  var washout = Washout()
  expect washout.jolt_at_center(request, settings) == -gain

  washout.hold(request, fade.along(axis), settings)
  left = washout.jolt_at_center(request, settings).along(axis)
  expect left.is_near(-gain.along(axis) * F64(-1).exp(), 0.01)
}

test "a jolt that's still fading goes on from where it was, under the new settings" {
  request = Axes { heave: -1.0 }
  var washout = Washout()
  washout.hold(request, 0.25, Settings { gain: Axes.from(_ => each(0.0, 1.0)) })

  tuned = Settings { gain: Axes.from(_ => 2.0), fade: Axes.from(_ => 5.0) }
  expect washout.jolt_at_center(request, tuned).heave.is_near(-2.0 * F64(-1).exp(), 0.02)
  washout.hold(request, 5.0, tuned)
  expect washout.jolt_at_center(request, tuned).heave.is_near(-2.0 * F64(-2).exp(), 0.01)
}

test "a new fade takes jolts away for a second, but only on an axis that it changes as it shakes" {
  var washout = Washout()
  for tick in 0..100 {
    washout.record(Axes { heave: 1.0, roll: 1.0 } * F64(tick).cos(), Settings {}, whole_tick)
  }

  tuned = Settings { fade: Axes { ..Settings {}.fade, roll: 2.0, yaw: 2.0 } }
  request = Axes { heave: 9.0, roll: 9.0, yaw: 9.0 }
  washout.record(Axes {}, tuned, whole_tick)
  early = washout.jolt_at_center(request, tuned)
  expect early.heave > 8.5 and early.roll < 0.1 and early.yaw == 9.0

  washout.hold(Axes {}, 0.99, tuned)
  expect washout.jolt_at_center(request, tuned).roll.is_near(9.0, 1e-9)
}

test "a second's learning finds the push under a buffet, and leaves little for a long fade" {
  (hertz, phase) = (each(2.0, 2.5, 3.5, 5.0, 19.8), F64(each(0..6)))
  settings = Settings { fade: Axes.from(_ => 5.0) }
  cues =
    List.filled_by(100, at => Axes { heave: (tau * hertz * F64(at) / 100.0 + phase).cos() - 3.0 })
  var washout = Washout()
  washout.rejoin(cues[0])
  for cue in cues { washout.record(cue, settings, whole_tick) }

  // A plain mean would leave up to 0.32 / hertz. The last few cues count as they do under `fade`.
  left = washout.jolt_at_center(Axes { heave: -3.0 }, settings).heave
  expect left.abs() < 0.35 / (hertz * hertz) + 0.002
}

test "a tilt is called for over its axis's fade, with its gain" {
  settings = Settings {
    gain: Axes { surge: 0.5, sway: 2.0 },
    fade: Axes { ..Settings {}.fade, surge: 2.0, sway: 0.05 },
  }

  request = Axes { surge: 2.0, sway: -0.5 }
  var washout = Washout()
  washout.hold(request, 2.0, settings)
  felt = sensation.at_rest(washout.tilt(request, settings))
  expect felt.surge.is_near(1.0 - F64(-1).exp(), 0.01) and felt.sway.is_near(-1.0, 1e-9)
}

test "the steepest tilt is the same in every direction, and may be none at all" {
  settings = Settings { tilt: each(0.0, 4.0, 15.0) }
  bearing = F64(each(0..9) * 40).to_radians()
  way = Axes { surge: bearing.cos(), sway: bearing.sin() }
  var washout = Washout()
  expect washout.tilt(Axes {}, settings) == Axes {}

  washout.hold(way * 9.0, 5.0, settings)
  felt = sensation.at_rest(washout.tilt(way * 9.0, settings))
  expect Axes { ..felt, heave: 0.0 }.is_near(
    way * (9.80665 * settings.tilt.to_radians().sin()),
    1e-9,
  )
}
