// These fly the whole of `motion`, and judge `lean` by the deck's poses.
import random
import ./helpers { only, second }
import ./motion { Motion, at_rest, hold, play, preview }
import ./settings { Degrees, Settings }

fn leaning(degrees: Degrees) -> Settings { Settings { lean: :within(degrees) } }

// The pose at which gravity feels like this push.
fn tilt_for(push: Axes) -> Axes {
  pitch = (push.surge / 9.80665).asin()
  Axes { pitch, roll: -(push.sway / 9.80665 / pitch.cos()).asin() }
}

// In degrees.
fn Motion.gap(self, axis: Axis, tilt: Axes) -> F64 {
  (@rig.pose - tilt).along(axis).abs().to_degrees()
}

// Turns that step and shake on a few axes at a time, from the gentle to the absurd.
fn random_turns(edit rng: random.Rng) -> List<Axes> {
  var turns = List<Axes>()
  for _ in 0..1 + rng.below(6) {
    size = F64(10).pow(rng.float().powi(2) * 6.0 - 2.0)
    peak = Axes.from(axis => {
      is_used = axis is :roll | :pitch | :yaw and rng.below(2) == 0
      if is_used { size * (rng.float() * 2.0 - 1.0) } else { 0.0 }
    })

    pace = F64(rng.below(2)) * rng.float().powi(3)
    for tick in 0..rng.below(3 * second) { turns.push(peak * (pace * F64(tick)).cos()) }
  }

  turns
}

fn expect_turns_stay_within_lean(seed: Int) {
  var motion = at_rest, rng = random.new(seed)
  degrees = [0.0, 0.1, 2.0, 15.0, 15.0 * rng.float()][rng.below(5)]
  push = Axes { surge: rng.float() - 0.5, sway: rng.float() - 0.5 } * F64(rng.below(2))
  _ = hold(edit motion, push, 12 * second, leaning(degrees))

  fade = 0.05 + 4.9 * rng.float()
  settings = Settings { ..leaning(degrees), fade: Axes.from(_ => fade) }
  for turn in random_turns(edit rng) {
    _ = play(edit motion, push + turn, settings)

    // That's less than half of the microradian that a reply shows.
    for axis in [Axis.roll, :pitch] { expect motion.gap(axis, tilt_for(push)) < degrees + 2e-5 }
  }
}

test "no turn carries the deck farther than lean from its tilt" (seed: Int) {
  set_time_limit(120s)
  expect_turns_stay_within_lean(seed)
}

test "a turn is given whole at first, fades out without a step, and gets most of the way to lean" {
  (axis, size) = (each(Axis.roll, :pitch), each(0.4, -0.4))
  turn = only(axis, size)
  var motion = at_rest
  given =
    List.filled_by(2 * second, _ => play(edit motion, turn, leaning(2.0)).felt.along(axis) / size)
  expect given[0].is_near(1.0, 1e-9) and given[second].abs() < 0.2
  expect every tick in 1..given.size { (given[tick] - given[tick - 1]).abs() < 0.2 }
  expect motion.gap(axis, Axes {}) > 1.8
}

test "lean takes one share of roll, pitch and yaw, and none of the rest or of the scale" {
  request = Axes { surge: 1.0, sway: -2.0, heave: 0.5, roll: 30.0, pitch: -60.0, yaw: 20.0 }
  var motion = at_rest
  delivery = play(edit motion, request, leaning(2.0))
  share = delivery.felt.pitch / request.pitch
  expect 0.0 < share < 0.1 and delivery.scale == 1.0
  expect delivery.felt.is_near(Axes.of(request.linear(), request.angular() * share), 1e-3)
}

test "softening keeps the direction of what lean leaves of a jolt" {
  request = Axes { surge: 30.0, sway: -12.0, heave: 20.0, roll: 3.0, pitch: -6.0, yaw: 9.0 }
  turn = Axes { roll: 3.0, pitch: -6.0, yaw: 9.0 }
  left = Axes.of(request.linear(), preview(at_rest, turn, leaning(2.0)).felt.angular())
  delivery = preview(at_rest, request, leaning(2.0))
  expect delivery.scale < 0.9 and delivery.felt.is_near(left * delivery.scale, 1e-3)
}

test "a deck that a new lean leaves too far off creeps back, through a turn that leads away" {
  (axis, size) = (each(Axis.roll, :pitch), each(0.4, -0.4))
  turn = only(axis, size)
  var motion = at_rest
  _ = hold(edit motion, turn, second, Settings {})
  while motion.velocity.along(axis) * size > 0.0 { _ = play(edit motion, Axes {}) }
  expect motion.gap(axis, Axes {}) > 15.0

  var ticks = 0
  while motion.gap(axis, Axes {}) > 2.0 {
    gap = motion.gap(axis, Axes {})
    ticks += 1
    _ = play(edit motion, turn * F64(ticks), leaning(2.0))
    expect 0.0 < gap - motion.gap(axis, Axes {}) < 0.025 and ticks < 8 * second
  }
}

test "no turn widens the gap to a tilt that has changed" (seed: Int) {
  set_time_limit(120s)
  var motion = at_rest, rng = random.new(seed)
  push = Axes { surge: rng.float() - 0.5, sway: rng.float() - 0.5 } * 3.0
  degrees = [0.0, 0.5, 2.0][rng.below(3)]
  _ = hold(edit motion, push, 5 * second, Settings { tilt: 0.0 })

  for turn in random_turns(edit rng) {
    before = copy motion
    _ = play(edit motion, push + turn, leaning(degrees))
    for axis in [Axis.roll, :pitch] {
      widest = max(before.gap(axis, tilt_for(push)), degrees)
      expect motion.gap(axis, tilt_for(push)) < widest + 2e-5
    }
  }
}

test "while a tilt is building, a turn toward it is given, and so is a yaw" {
  push = Axes { surge: 2.0 }
  turn = each(Axes { pitch: 0.2 }, Axes { yaw: 0.2 }, Axes { yaw: -0.2 })
  var motion = at_rest
  _ = hold(edit motion, push, second, leaning(2.0))
  var free = copy motion
  for _ in 0..30 {
    expect play(edit motion, push + turn, leaning(2.0)) == play(edit free, push + turn)
  }
}

test "with no lean at all, a deck that has crept level still gives a yaw" {
  var motion = at_rest
  _ = hold(edit motion, Axes { surge: 1.0, sway: 1.0 }, each(0, second), leaning(0.0))
  _ = hold(edit motion, Axes {}, 12 * second, leaning(0.0))
  expect play(edit motion, Axes { yaw: 0.4 }, leaning(0.0)).error().is_near(Axes {}, 1e-3)
}

test "a turn that has hurried a tilt may be taken back, but not so far as to stall the tilt" {
  push = Axes { surge: 3.0 }
  var motion = at_rest
  _ = hold(edit motion, push, 2 * second, leaning(1.0))
  _ = hold(edit motion, Axes { ..push, pitch: 0.3 }, 10, leaning(1.0))
  expect motion.velocity.pitch.to_degrees() > 3.5

  _ = hold(edit motion, Axes { ..push, pitch: -1.0 }, 5, leaning(1.0))
  expect 2.3 < motion.velocity.pitch.to_degrees() < 2.5
}
