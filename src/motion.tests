import random
import ./axes { Axis }
import ./helpers { only, random_between, second }
import ./instruments
import ./pace { whole_tick }

// Takes one step, for a cue that counts for its whole tick.
pub fn play(edit motion: Motion, request: Axes?, settings: Settings = Settings {}) -> Delivery {
  motion.step(request, settings, whole_tick)
}

// Returns what would come of `play`.
pub fn preview(motion: Motion, request: Axes?, settings: Settings = Settings {}) -> Delivery {
  (_, delivery) = motion.after_step(request, settings, whole_tick)
  delivery
}

// Plays for that many ticks, which may be none, and returns what came of the last.
pub fn hold(
  edit motion: Motion,
  request: Axes?,
  ticks: Int,
  settings: Settings = Settings {},
) -> Delivery {
  var last = Delivery {}
  for _ in 0..ticks { last = play(edit motion, request, settings) }
  last
}

// In degrees a second, about whatever axis the cabin is turning.
fn Motion.turn_rate(self) -> F64 {
  instruments.gyroscope(@rig.pose - @velocity * tick_seconds, @rig.pose).length().to_degrees()
}

// Stops the requests, and checks the pose against what a pilot can feel until it's back at center.
fn Motion.expect_unnoticed_return(edit self, settings: Settings = Settings {}) {
  for _ in 0..30 * second {
    (pose, before, turn_before) = (@rig.pose, @velocity, @turn_rate())
    @step_without_bump(none, settings)
    expect @turn_rate() < max(2.5, turn_before)
    velocity = (@rig.pose - pose) / tick_seconds
    expect (velocity - before).linear().max_abs_component() / tick_seconds < 0.1001
    for axis in [Axis.roll, :pitch, :yaw] {
      expect (velocity - before).along(axis).abs() / tick_seconds < 0.0701
      turn = velocity.along(axis).abs()
      expect turn.to_degrees() < 2.5 or turn < before.along(axis).abs()
    }
  }

  expect @rig.legs == rig.centered_legs and @is_at_rest()
}

test "a deck is at rest only if it's both at center and stopped" {
  nudge = only(each(Axis.all), each(1e-3, -1e-3))
  expect at_rest.is_at_rest()
  expect not Motion { velocity: nudge }.is_at_rest()

  var off_center = at_rest
  _ = off_center.rig.move(nudge)
  expect not off_center.is_at_rest()
}

test "a request that isn't a number stops the deck, which can still creep home" {
  var motion = at_rest
  _ = hold(edit motion, Axes { heave: 1.0 }, 10)
  expect play(edit motion, Axes { surge: F64.nan() }).scale == 0.0
  motion.expect_unnoticed_return()
}

test "a brief jolt is given by moving, with hardly any tilt" {
  axis = each(Axis.surge, :sway, :heave)
  request = only(axis, each(1.0, -1.0))
  var motion = at_rest
  expect play(edit motion, request) == Delivery { request, felt: request }

  expect hold(edit motion, request, 9).error().is_near(Axes {}, 0.45)
  expect motion.rig.pose.along(axis) * request.along(axis) > 0.004
  for _ in 0..2 * second {
    _ = play(edit motion, Axes {})
    expect max(motion.rig.pose.roll.abs(), motion.rig.pose.pitch.abs()).to_degrees() < 0.1
  }
}

test "the start of a turn is given by turning" {
  axis = each(Axis.roll, :pitch, :yaw)
  var motion = at_rest
  expect play(edit motion, only(axis, 0.4)).error().is_near(Axes {}, 1e-9)
  expect hold(edit motion, only(axis, 0.4), 20).error().is_near(Axes {}, 0.2)
  expect motion.velocity.along(axis).to_degrees() > 3.0
}

test "a sustained push is given by tilting, from center" {
  request = each(Axes { surge: 1.0 }, Axes { sway: 1.0 }, Axes { surge: -1.0, sway: 0.5 })
  var motion = at_rest
  error = hold(edit motion, request, 20 * second).error()
  expect error.surge.abs() < 1e-4 and error.sway.abs() < 1e-4
  expect motion.rig.pose.linear().length() < 1e-4
  expect sensation.at_rest(motion.rig.pose).is_near(request - error, 1e-4)
}

test "the pilot doesn't notice the tilt begin, even when the push reverses" {
  var motion = at_rest
  push = each(Axes { surge: 9.0 }, Axes { sway: 0.5 }, Axes { surge: -2.0, sway: 2.0 })
  for tick in 0..12 * second {
    before = motion.rig.pose
    _ = play(edit motion, if tick < 4 * second { push } else { -push })
    rate = (motion.rig.pose - before) / tick_seconds
    expect max(rate.roll.abs(), rate.pitch.abs()).to_degrees() < 2.5 and rate.yaw == 0.0
  }
}

test "a diagonal push tilts the deck no faster than a straight one, and the way that it points" {
  push = Axes { surge: 2.0, sway: 0.7 }
  var motion = at_rest
  _ = play(edit motion, push)  // The first tick is all jolt.
  for _ in 0..8 * second {
    _ = play(edit motion, push)
    expect motion.velocity.roll.hypot(motion.velocity.pitch).to_degrees() < 2.5
    lean = sensation.at_rest(motion.rig.pose)
    expect (lean.sway.atan2(lean.surge) - push.sway.atan2(push.surge)).abs().to_degrees() < 1.0
  }
}

type Pushes = List<(i8, i8, i8, u8)> where it.size <= 4

test "no run of pushes turns the deck fast enough to notice" (pushes: Pushes) {
  var motion = at_rest
  for (surge, sway, heave, ticks) in pushes {
    for _ in 0..ticks {
      before = motion.velocity
      _ = play(edit motion, Axes { surge: F64(surge), sway: F64(sway), heave: F64(heave) } / 8.0)
      expect motion.turn_rate() < 2.5
      for axis in [Axis.roll, :pitch, :yaw] {
        expect motion.velocity.along(axis).abs().to_degrees() < 2.5
        expect (motion.velocity - before).along(axis).abs() / tick_seconds < 0.0701
      }
    }
  }
}

test "a tilt points along its push all the way" {
  (size, bearing) = (each(0.3, 2.0, 20.0), F64(each(0..18) * 20).to_radians())
  push = Axes { surge: bearing.cos(), sway: bearing.sin() } * size
  var motion = at_rest
  for _ in 0..8 * second {
    _ = play(edit motion, push)
    (lean, asked) = (sensation.at_rest(motion.rig.pose).linear().xy(), push.linear().xy())
    expect lean.dot(asked) >= lean.length() * asked.length() * F64(1).to_radians().cos()
  }
}

test "a push that comes back after a silence is a jolt again" {
  var motion = at_rest
  _ = hold(edit motion, Axes { heave: -1.0 }, 5 * second)
  _ = hold(edit motion, none, 3 * second)
  expect play(edit motion, Axes { heave: -1.0 }).error().is_near(Axes {}, 0.11)
}

test "a sustained heave can't be given, and the error says so" {
  var motion = at_rest
  expect hold(edit motion, Axes { heave: -1.0 }, 20 * second)
    .error()
    .is_near(Axes { heave: -1.0 }, 1e-4)
}

test "a buffet is felt on top of a sustained heave" {
  var motion = at_rest
  _ = hold(edit motion, Axes { heave: -1.0 }, 20 * second)
  buffet = each(0.5, -0.5)
  expect play(edit motion, Axes { heave: buffet - 1.0 }).error().is_near(Axes { heave: -1.0 }, 1e-4)
}

test "the pilot doesn't notice the return after a jolt" {
  axis = each(Axis.all)
  var motion = at_rest
  _ = hold(edit motion, only(axis, 1.0), 10)
  motion.expect_unnoticed_return()
}

test "the return from a turn about all three axes is too slow to notice" {
  var motion = at_rest
  _ = hold(edit motion, Axes { roll: 0.5, pitch: 0.5, yaw: -0.5 }, 50)
  _ = hold(edit motion, none, 4 * second)
  Axes { roll, pitch, yaw, .. } = motion.velocity
  expect roll.hypot(pitch).hypot(yaw).to_degrees() < 2.5
}

test "braking after a jolt along all three axes is too gentle to notice" {
  var motion = at_rest
  _ = hold(edit motion, Axes { surge: 1.0, sway: 1.0, heave: 1.0 }, 10)
  before = motion.velocity
  _ = play(edit motion, none)
  expect (motion.velocity - before).linear().length() / tick_seconds < 0.17
}

test "a bump isn't followed by one the other way" {
  var motion = at_rest
  _ = hold(edit motion, only(each(Axis.surge, :sway, :heave), 1.5), 10)
  for _ in 0..20 * second {
    expect play(edit motion, Axes {}).error().is_near(Axes {}, 0.11)
  }

  expect motion.rig.legs == rig.centered_legs
}

// Whether the pilot feels no more than creeping, through two seconds of zeros.
fn Motion.has_no_rebound(self) -> Bool {
  var motion = self
  List
    .filled_by(2 * second, _ => play(edit motion, Axes {}).felt.heave)
    .all(felt => felt.abs() < 0.17)
}

test "a bump has no rebound if it goes up and down, or follows another after half a second" {
  bump = Axes { heave: each(-3.0, 0.5) }
  var motion = at_rest
  _ = hold(edit motion, bump, 10)
  if each(true, false) {
    _ = hold(edit motion, -bump, 10)
  } else {
    _ = hold(edit motion, Axes {}, each(51, 200))
    _ = hold(edit motion, bump, 10)
  }

  expect motion.has_no_rebound()
}

test "a bump has no rebound after a faint shake, or well after a buffet in a pull" {
  (pull, size, calm_ticks) = each((0.0, 0.02, 0), (-1.0, 1.0, 60))
  var motion = at_rest
  for tick in 0..10 * second {
    _ = play(edit motion, Axes { heave: pull + size * F64(tick).cos() })
  }

  for _ in 0..calm_ticks { _ = play(edit motion, Axes {}) }
  _ = hold(edit motion, Axes { heave: -3.0 }, 10)
  expect motion.has_no_rebound()
}

test "a buffet in a pull that ends in zeros has only a last swing, and not the pull's rebound" {
  var motion = at_rest
  for tick in 0..15 * second + each(0..20) {
    _ = play(edit motion, Axes { heave: -1.0 + (F64(tick) * 0.314_159).cos() })
  }

  for _ in 0..3 * second {
    _ = play(edit motion, Axes {})
    expect motion.rig.pose.heave.abs() < 0.16
  }
}

test "the end of a push is a jolt, unless the requests just stop" {
  var motion = at_rest
  _ = hold(edit motion, Axes { surge: 1.0 }, 20 * second)
  var cut = copy motion
  expect play(edit cut, Axes {}).error().surge.abs() < 1e-4
  motion.expect_unnoticed_return()
}

test "a jolt that's too strong is scaled alike on every axis" {
  request = Axes { surge: 30.0, sway: -12.0, heave: 20.0, roll: 3.0, pitch: -6.0, yaw: 9.0 }
  var motion = at_rest
  Delivery { felt, scale, .. } = play(edit motion, request)
  expect 0.1 < scale < 0.5
  expect felt.is_near(request * scale, 0.01)
}

// Checks that what a sudden jolt adds to the pilot's sensation is that jolt, times the scale that's
// reported, which it returns. The washout is emptied, so that all of the request is new.
fn Motion.expect_direction_kept(self, jolt: Axes) -> F64 {
  fresh = Motion { ..self, washout: Washout() }
  (with_jolt, without) = (preview(fresh, jolt), preview(fresh, none))
  added = jolt - with_jolt.error() + without.error()
  wanted = jolt * with_jolt.scale

  // The cabin's axes turn a little during the tick, which only shows in the angular part.
  expect (added - wanted).linear().length() < 1e-9
  expect added.is_near(wanted, 0.01 * wanted.dot(wanted).sqrt() + 1e-9)
  with_jolt.scale
}

// Too much for the legs, and of a different size on each axis. Each bit of `signs` flips one axis.
fn hard_jolt(signs: Int) -> Axes {
  sizes = Axes { surge: 30.0, sway: 12.0, heave: 20.0, roll: 3.0, pitch: 6.0, yaw: 9.0 }
  Axes.from(axis => sizes.along(axis) * if ((signs >> Int(axis)) & 1) == 1 { -1.0 } else { 1.0 })
}

test "a jolt that's too strong keeps its direction on a tilted deck" {
  var motion = at_rest
  _ = hold(edit motion, Axes { surge: each(4.0, -4.0), sway: each(3.0, -3.0) }, 10 * second)
  expect min(motion.rig.pose.roll.abs(), motion.rig.pose.pitch.abs()) > 0.15
  for signs in 0..64 {
    expect 0.0 < motion.expect_direction_kept(hard_jolt(signs)) < 0.6
  }
}

test "a jolt that's too strong keeps its direction near the legs' ends" {
  slope = each(
    Axes { heave: -0.02 },
    Axes { heave: 0.02 },
    Axes { surge: 0.005, heave: -0.02, yaw: 0.001 },
  )
  var motion = at_rest
  for tick in 0..6 * second { _ = play(edit motion, slope * F64(tick)) }
  expect motion.rig.legs.any(length => (length - 2_800_000).abs() > 450_000)

  for signs in 0..64 {
    expect 0.0 < motion.expect_direction_kept(hard_jolt(signs)) < 0.15
  }
}

test "a tilt that's weakened for want of room keeps its direction to within a degree" {
  // An ever-growing heave holds the deck high or low, so that the legs can't give the whole tilt.
  slope = each(-0.01, 0.02)
  var motion = at_rest
  for tick in 0..15 * second {
    _ = play(edit motion, Axes { surge: -8.0, sway: 6.0, heave: slope * F64(tick) })
  }

  push = sensation.at_rest(motion.rig.pose)
  expect 1.0 < push.linear().xy().length() < 2.3
  expect (push.sway.atan2(push.surge) - F64(6).atan2(-8.0)).abs().to_degrees() < 1.0
}

test "a push that's too strong gets the steepest tilt, in its own direction" {
  request = Axes { surge: -8.0, sway: 6.0 }
  var motion = at_rest
  felt = request - hold(edit motion, request, 30 * second).error()
  expect felt.surge.is_near(-0.8 * 2.538, 0.001) and felt.sway.is_near(0.6 * 2.538, 0.001)
}

test "a hard jolt leaves room for the tilt that follows it" {
  request = only(each(Axis.surge, :sway), each(6.0, -6.0))
  var motion = at_rest
  _ = hold(edit motion, request, 8 * second)
  expect sensation.at_rest(motion.rig.pose).linear().xy().length() > 2.4
}

test "a move that the rig cuts short shows in the scale and the error" {
  // Softening never lets the deck get this fast.
  var motion = Motion { velocity: Axes { heave: 1.00095 } }
  delivery = play(edit motion, none)
  expect delivery.scale == 0.5 and motion.rig.pose.heave.is_near(0.005, 1e-12)
  expect delivery.error().is_near(Axes { heave: 50.095 }, 1e-9)
}

test "a jolt fades out as it uses up the legs' travel" {
  request = Axes { heave: each(4.0, -4.0) }
  var motion = at_rest
  scales = List.filled_by(30, _ => play(edit motion, request).scale)
  expect scales[..5].all(scale => scale == 1.0) and scales[29] < 0.2
  expect every tick in 1..30 { 0.0 <= scales[tick - 1] - scales[tick] < 0.25 }
}

test "near the legs' ends, a jolt is softened only if it leads farther out" {
  var motion = at_rest
  for tick in 0..5 * second { _ = play(edit motion, Axes { heave: -0.02 * F64(tick) }) }
  expect motion.rig.legs.all(length => length > 3_300_000)

  var outward = copy motion
  expect play(edit outward, Axes { heave: -12.0 }).scale < 0.2
  expect play(edit motion, Axes { heave: -7.0 }).scale == 1.0
}

// NOTES.md's limits on a cue.
const travel = Axes { surge: 0.45, sway: 0.45, heave: 0.6, roll: 0.33, pitch: 0.33, yaw: 0.3 }

// Fails if the rig had to cut the tick short, which the pilot would feel as a bump. It also fails
// if over a fifth of softening's reserves has gone, since some rarer flight might then bump.
fn Motion.step_without_bump(edit self, request: Axes?, settings: Settings = Settings {}) {
  (before, planned) = (@rig.legs, @plan(request, settings, whole_tick).velocity)
  _ = play(edit self, request, settings)
  expect @velocity == planned
  expect @rig.legs.all(length => 2_240_000 <= length <= 3_360_000)
  expect every leg, length in @rig.legs { (length - before[leg]).abs() <= 5_600 }
  expect Axis.all.all(axis => @rig.pose.along(axis).abs() <= travel.along(axis) + 0.001)
}

test "the hardest jolt leaves the legs speed and room to spare, even if it's then reversed" {
  set_time_limit(120s)

  // Each axis is pushed one way, the other way or not at all.
  digits = each(0..729)
  jolt = Axes.from(axis => 10_000.0 * F64(digits / 3.pow(Int(axis)) % 3 - 1))
  var motion = at_rest
  for _ in 0..15 { motion.step_without_bump(jolt) }
  for _ in 0..30 { motion.step_without_bump(-jolt) }
}

test "a push that keeps growing is held at the limits, and leaves the deck a way home" {
  set_time_limit(120s)
  slope = only(each(Axis.all), each(0.05, -0.05))
  var motion = at_rest
  for tick in 0..10 * second { motion.step_without_bump(slope * F64(tick)) }
  motion.expect_unnoticed_return()
}

test "a swing from one extreme to the other, and then silence, needs no bump" {
  set_time_limit(120s)

  // Only so long a swing can reach the legs' top speed. A search found these: the first four if
  // softening ignores that speed, and the rest if it forgets that the deck has to get home.
  outward = each(
    Axes { surge: -1.0, heave: 1.0, roll: 1.0, pitch: -1.0, yaw: 1.0 },
    Axes { surge: -1.0, sway: 1.0, heave: 1.0, roll: 1.0, pitch: -1.0, yaw: 1.0 },
    Axes { surge: -1.0, sway: 1.0, heave: -1.0, roll: -1.0, pitch: 1.0, yaw: 1.0 },
    Axes { surge: -1.0, sway: 1.0, roll: -1.0, pitch: 1.0, yaw: 1.0 },
    Axes { surge: 1.0, sway: 1.0, heave: 1.0, pitch: 0.1, yaw: 0.1 },
    Axes { surge: -1.0, sway: 1.0, heave: -1.0, roll: 0.1, pitch: -0.1 },
  )
  var motion = at_rest
  for tick in 0..5 * second { motion.step_without_bump(outward * (0.02 * F64(tick))) }
  for _ in 0..second { motion.step_without_bump(outward * -100.0) }
  motion.expect_unnoticed_return()
}

fn random_settings(edit rng: random.Rng) -> Settings {
  Settings {
    gain: Axes.from(_ => random_between(edit rng, 0.0, 2.0)),
    fade: Axes.from(_ => random_between(edit rng, 0.05, 5.0)),
    tilt: random_between(edit rng, 0.0, 15.0),
    lean: if rng.below(2) == 0 { :off } else { :within(random_between(edit rng, 0.0, 15.0)) },
  }
}

// Flies steps, ramps, shaking and gaps, from the gentle to the absurd, on a few axes at a time. If
// `is_tuned`, the settings are random too, and change every two seconds or so.
fn Motion.fly_wildly(edit self, seed: Int, is_tuned: Bool = false) {
  var rng = random.new(seed), settings = Settings {}
  if is_tuned { settings = random_settings(edit rng) }
  for _ in 0..1 + rng.below(12) {
    size = F64(10).pow(rng.float() * 4.0 - 1.0)
    peak = Axes.from(_ => if rng.below(2) == 0 { 0.0 } else { size * (rng.float() * 2.0 - 1.0) })
    (shape, pace, ticks) = (rng.below(4), rng.float().powi(3), 1 + rng.below(6 * second))
    for tick in 0..ticks {
      if is_tuned and rng.below(2 * second) == 0 { settings = random_settings(edit rng) }
      request: Axes? = match shape {
        0 => peak
        1 => peak * (F64(tick) / F64(ticks))
        2 => peak * (pace * F64(tick)).sin()
        else => none
      }

      @step_without_bump(request, settings)
    }

    _ = @expect_direction_kept(peak)
  }
}

test "no flight takes a leg to its limits, and every flight is followed by an unnoticed return" {
  set_time_limit(120s)
  var motion = at_rest

  // Each of the large seeds ran a leg into its end under a less careful way of looking ahead.
  motion.fly_wildly(
    each(List.filled_by(30, seed => seed) + [268, 405, 432, 536, 539, 5067, 32_165])
  )
  motion.expect_unnoticed_return()
}

test "a generated flight, of which `stet test --for` tries new ones, needs no bump either" (
  seed: Int,
) {
  set_time_limit(120s)
  var motion = at_rest
  motion.fly_wildly(seed)
  motion.expect_unnoticed_return()
}

test "a flight that's tuned as it goes needs no bump, and is followed by an unnoticed return" (
  seed: Int,
) {
  set_time_limit(120s)
  var motion = at_rest, rng = random.new(seed)
  motion.fly_wildly(seed, is_tuned: true)
  motion.expect_unnoticed_return(random_settings(edit rng))
}

test "a flight that slides a leg's top past its foot keeps the reserve, and so does its return" {
  // A search found this. The second leg is shortest partway out in sway, and got within 8 mm of its
  // end when softening only looked at the two extremes.
  settings = Settings { gain: Axes.from(_ => 2.0), fade: Axes.from(_ => 5.0), tilt: 0.0 }
  last_ticks = each(400, 522)
  phases = [
    (Axes { surge: 0.96, sway: 1.01, heave: -0.43, roll: 0.16, pitch: 0.03, yaw: 2.39 }, 99),
    (Axes { surge: 0.04, sway: 0.83, heave: 0.01, roll: 0.02, pitch: -0.07, yaw: 0.22 }, 166),
    (Axes { surge: 0.06, sway: 0.43, heave: 1.03, roll: 0.87, pitch: 0.03, yaw: 0.77 }, 103),
    (Axes { surge: -0.03, sway: 2.07, heave: 0.3, roll: 0.41, pitch: -0.5, yaw: 1.1 }, last_ticks),
  ]
  var motion = at_rest
  for (cue, ticks) in phases {
    for _ in 0..ticks { motion.step_without_bump(cue, settings) }
  }

  motion.expect_unnoticed_return(settings)
}

test "under a steady cue whose jolt has faded, new settings only make the deck creep" (seed: Int) {
  set_time_limit(120s)
  var motion = at_rest, rng = random.new(seed)
  size = F64(10).pow(rng.float() * 5.0 - 1.0)
  cue = Axes.from(_ => size * (rng.float() * 2.0 - 1.0))
  _ = hold(edit motion, cue, 2 * second, Settings {
    ..random_settings(edit rng),
    fade: Axes.from(_ => 0.05),
  })

  for _ in 0..8 {
    settings = random_settings(edit rng)
    for _ in 0..1 + rng.below(second) {
      (before, turn_before) = (motion.velocity, motion.turn_rate())
      motion.step_without_bump(cue, settings)
      push = (motion.velocity - before) / tick_seconds
      expect push.linear().length() < 0.17 and push.angular().max_abs_component() < 0.0701
      expect motion.turn_rate() < max(2.5, turn_before)
    }
  }
}

test "no run of pushes turns the deck fast enough to notice, however it's tuned" (seed: Int) {
  set_time_limit(120s)
  var motion = at_rest, rng = random.new(seed), push = Axes {}
  for _ in 0..8 {
    if rng.below(2) == 0 {
      push =
        Axes { surge: rng.float() - 0.5, sway: rng.float() - 0.5, heave: rng.float() - 0.5 } * 8.0
    }

    settings = random_settings(edit rng)
    for _ in 0..rng.below(2 * second) {
      before = motion.velocity
      _ = play(edit motion, push, settings)
      expect motion.turn_rate() < 2.5
      expect (motion.velocity - before).angular().max_abs_component() / tick_seconds < 0.0701
    }
  }
}

test "what a gain leaves out shows in the error, and not in the scale" {
  request = Axes { surge: 2.0, sway: -1.0, heave: 1.0, roll: 0.2, pitch: 0.1, yaw: -0.4 }
  gain = Axes { surge: 0.5, sway: 0.0, heave: 2.0, roll: 0.5, pitch: 1.0, yaw: 0.25 }
  var motion = at_rest
  delivery = play(edit motion, request, Settings { gain })
  left_out = Axes { surge: 1.0, sway: -1.0, heave: -1.0, roll: 0.1, yaw: -0.3 }
  expect delivery.error().is_near(left_out, 1e-5) and delivery.scale == 1.0
}

test "softening keeps the direction of what the gains leave of a jolt" {
  request = Axes { surge: 30.0, sway: -12.0, heave: 20.0, roll: 3.0, pitch: -6.0, yaw: 9.0 }
  gain = Axes { surge: 0.5, sway: 2.0, heave: 0.0, roll: 1.0, pitch: 1.5, yaw: 0.25 }
  var motion = at_rest
  Delivery { felt, scale, .. } = play(edit motion, request, Settings { gain })
  aim = Axes { surge: 15.0, sway: -24.0, roll: 3.0, pitch: -9.0, yaw: 2.25 }
  expect 0.1 < scale < 0.9 and felt.is_near(aim * scale, 0.01)
}

// What the pilot felt, at each tick, of a push that the aircraft didn't have.
fn false_pushes(axis: Axis, settings: Settings, cue_at: fn(Int) -> Axes) -> List<F64> {
  var motion = at_rest
  List.filled_by(40 * second, tick => {
    felt = play(edit motion, cue_at(tick), settings).felt.along(axis)
    if felt * cue_at(tick).along(axis) > 0.0 { 0.0 } else { felt.abs() }
  })
}

fn expect_measures(pushes: [F64], seconds: F64, peak: F64) {
  expect (F64(pushes.count(push => push > 0.17)) * tick_seconds).is_near(seconds, 0.051)
  expect (pushes.max() else 0.0).is_near(peak, 0.0051)
}

test "README.md's settings tame the roll and the rejected takeoff as it says" {
  (settings, roll, takeoff, sustained) = each(
    (Settings {}, (10.2, 3.00), (10.3, 2.61), 2.5),
    (Settings { tilt: 4.0, lean: :within(2.0) }, (1.4, 0.33), (3.3, 0.75), 0.7),
    (Settings { tilt: 2.0, lean: :within(1.0) }, (0.0, 0.16), (0.9, 0.41), 0.4),
  )
  sideways =
    false_pushes(:sway, settings, tick => only(:roll, if tick < second { 0.4 } else { 0.0 }))
  expect_measures(sideways, roll.0, roll.1)

  wrong_way = false_pushes(:surge, settings, tick => {
    only(:surge, if tick < 10 * second { 3.0 } else if tick < 20 * second { -3.0 } else { 0.0 })
  })

  expect_measures(wrong_way, takeoff.0, takeoff.1)

  var motion = at_rest
  expect hold(edit motion, Axes { surge: 3.0 }, 10 * second, settings).felt.surge
    .is_near(sustained, 0.051)
}
