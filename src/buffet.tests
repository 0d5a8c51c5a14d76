// A buffet shakes the deck where it is, and doesn't carry it away. These draw buffets from all that
// README.md says the platform copes with, fly them through a station, and judge by its poses.
import addr { Endpoint }
import math { tau }
import random
import vectors { Vec3 }
import ./axes { Axes }
import ./helpers { random_between }
import ./pace { Arrival }
import ./platform { Command }
import ./settings { Lean, Settings, Tuning }
import ./station { Station }

// README.md's strongest buffet, at 5 Hz or faster.
const strongest = Axes { surge: 2.0, sway: 2.0, heave: 2.0, roll: 1.0, pitch: 1.0, yaw: 1.0 }

data Wave { peak: Axes, hertz: F64, phase: Axes }

data Buffet { waves: List<Wave> }

// Up to three waves share the strength, each on some of the axes.
fn Buffet.random(edit rng: random.Rng) -> Buffet {
  count = 1 + rng.below(3)
  waves = List.filled_by(count, _ => {
    hertz = if rng.below(2) == 0 {
      random_between(edit rng, 2.0, 5.0)
    } else {
      random_between(edit rng, 5.0, 20.0)
    }

    limit = strongest * (min(hertz / 5.0, 1.0) / F64(count))
    peak = Axes.from(axis => random_between(edit rng, 0.0, limit.along(axis)))
    Wave { peak, hertz, phase: Axes.from(_ => tau * rng.float()) }
  })

  Buffet { waves }
}

fn Buffet.at(self, seconds: F64) -> Axes {
  Axes.from(axis => @waves.sum(wave => {
    wave.peak.along(axis) * (tau * wave.hertz * seconds + wave.phase.along(axis)).cos()
  }))
}

// A station, a simulator's frames, and the deck's pose after each tick. Times are in ticks.
type Flight {
  station: Station = Station(),
  poses: List<Axes> = [],
  period: F64,
  next_frame: F64,
  jitter: F64,  // the most by which one cue takes longer to arrive than another
  rng: random.Rng,
}

fn Flight.random(edit rng: random.Rng) -> Flight {
  rate = [50.0, 60.0, 100.0, 120.0, random_between(edit rng, 50.0, 250.0)][rng.below(5)]
  var flight = Flight {
    period: 100.0 / rate,
    next_frame: rng.float(),
    jitter: random_between(edit rng, 0.0, 0.2),
    rng: random.new(rng.below(1_000_000)),
  }

  flight.send(:detach)
  flight
}

fn Flight.send(edit self, command: Command, arrival: Arrival = 0.0) {
  sender = Endpoint { address: :v4(1), port: 5000 }
  _ = @station.receive(sender, @station.senders.last_sequence(sender) + 1, command, arrival)
}

fn Flight.wait(edit self, ticks: Int) {
  for _ in 0..ticks {
    @station.tick()
    @poses.push(@station.platform.motion.rig.pose)
  }
}

// Sends a cue for each frame in the next `ticks`, given the frame's time in seconds.
fn Flight.stream(edit self, ticks: Int, cue_at: fn(F64) -> Axes) {
  end = @poses.size + ticks
  while @next_frame < F64(@poses.size) { @next_frame += @period }
  while @next_frame < F64(end) {
    arrives = @next_frame + @jitter * @rng.float()
    while F64(@poses.size + 1) <= arrives { @wait(1) }
    @send(:cue(cue_at(@next_frame / 100.0)), arrives - F64(@poses.size))
    @next_frame += @period
  }

  @wait(end - @poses.size)
}

// README.md's bounds on where a buffet takes the deck. They're doubled if it starts, stops or is
// cut back twice within 2 s.
fn expect_near_center(poses: [Axes], times: F64 = 1.0) {
  meters = poses.map(pose => pose.linear().max_abs_component()).max() else panic("no poses")
  radians = poses.map(pose => pose.angular().max_abs_component()).max() else panic("no poses")
  expect meters < 0.08 * times and radians.to_degrees() < 1.5 * times
}

test "a buffet doesn't carry the deck away, whenever its stream stops" (seed: Int) {
  set_time_limit(120s)
  var rng = random.new(seed), flight = Flight.random(edit rng)
  buffet = Buffet.random(edit rng)
  ticks = 5 + rng.below(400)
  flight.stream(ticks, t => buffet.at(t))
  flight.wait(1500)
  expect_near_center(flight.poses, times: if ticks < 200 { 2.0 } else { 1.0 })
  expect flight.station.platform.state is :parked
}

// Returns the deck's poses through a buffet whose stream has gaps in it.
fn fly_with_gaps(seed: Int) -> List<Axes> {
  var rng = random.new(seed), flight = Flight.random(edit rng)
  buffet = Buffet.random(edit rng)
  for _ in 0..3 {
    flight.stream(200 + rng.below(100), t => buffet.at(t))
    flight.wait([rng.below(25), 25, 100][rng.below(3)])
  }

  // The last cue may come long after the others.
  flight.stream(200, t => buffet.at(t))
  flight.wait(rng.below(22))
  flight.send(:cue(buffet.at(F64(flight.poses.size) / 100.0)))
  flight.wait(300)
  flight.poses
}

test "a buffet doesn't carry the deck away, however its stream pauses or stutters" (seed: Int) {
  set_time_limit(120s)
  expect_near_center(fly_with_gaps(seed), times: 2.0)
}

test "the worst gap that a search has found moves the deck as far as README.md says" {
  // This is the strongest roll at 5 Hz and 50 cues a second, whose last cue comes 160 ms late. The
  // speeds that the two stops leave add up to just over the bound above, so `stet test --for` can
  // fail that test with such a flight.
  angles = fly_with_gaps(42_949_672_965).map(pose => pose.angular().max_abs_component())
  expect (angles.max() else panic("no poses")).to_degrees().is_near(3.15, 0.01)
}

fn mean(poses: [Axes]) -> Axes {
  Axes.from(axis => poses.sum(pose => pose.along(axis)) / F64(poses.size))
}

// In degrees a second, from one half second's mean pose to the next, which leaves the shaking out.
fn fastest_tilt(poses: [Axes]) -> F64 {
  means = List.filled_by(poses.size / 10 - 4, at => mean(poses[at * 10..at * 10 + 50]))
  turns = List.filled_by(means.size - 5, at => (means[at + 5] - means[at]).angular().length())
  (turns.max() else panic("no poses")).to_degrees() / 0.5
}

test "under any lean, a buffet neither hurries a tilt nor swings the heading" (seed: Int) {
  set_time_limit(120s)
  var rng = random.new(seed), flight = Flight.random(edit rng)
  buffet = Buffet.random(edit rng)

  // A push whose jolt is brief leaves the legs room for all of the buffet.
  flight.send(:tune(Tuning { fade: Axes { ..Settings {}.fade, surge: 0.05, sway: 0.05 } }))
  for _ in 0..3 {
    lean: Lean = if rng.below(8) == 0 { :off } else { :within(15.0 * rng.float().powi(3)) }
    flight.send(:tune(Tuning { lean }))
    push = Axes {
      surge: random_between(edit rng, -1.5, 1.5),
      sway: random_between(edit rng, -1.5, 1.5),
    }

    ticks = 200 + rng.below(600)
    flight.stream(ticks, t => push + Axes.of(Vec3.zero(), buffet.at(t).angular()))

    // README.md's limit. It leaves out the second after a change, as the deck may then be left with
    // the buffet's own speed.
    expect fastest_tilt(flight.poses.last_items(ticks - 100)) < 3.0
  }

  expect_near_center(flight.poses.map(pose => Axes { yaw: pose.yaw }), times: 2.0)
}

fn random_tuning(edit rng: random.Rng) -> Tuning {
  match rng.below(5) {
    0 => Tuning { gain: Axes.from(_ => random_between(edit rng, 0.0, 1.0)) }
    1 => Tuning { tilt: random_between(edit rng, 0.0, 15.0) }
    2 => Tuning {
      lean: if rng.below(2) == 0 { :off } else { :within(random_between(edit rng, 0.0, 15.0)) },
    }
    else => Tuning { fade: Axes.from(_ => random_between(edit rng, 0.05, 5.0)) }
  }
}

test "a buffet doesn't carry the deck away across any change of settings" (seed: Int) {
  set_time_limit(120s)
  var rng = random.new(seed), flight = Flight.random(edit rng)
  buffet = Buffet.random(edit rng)
  var times = 2.0
  for _ in 0..6 {
    tuning = random_tuning(edit rng)
    flight.send(:tune(tuning))

    // So short a fade lets the buffet into the tilt, as README.md says.
    if tuning.fade is some(fade) and min(fade.surge, fade.sway) < 0.25 { times = 3.0 }
    if rng.below(3) == 0 {
      flight.send(:tune(Tuning { motion: :off }))
      flight.stream([0, 2, 20, 200][rng.below(4)], t => buffet.at(t))
      flight.send(:tune(Tuning { motion: :on }))
    }

    flight.stream(200 + rng.below(200), t => buffet.at(t))
  }

  expect_near_center(flight.poses, times)
}

test "on top of any steady push, a buffet shakes the deck where that push alone leaves it" (
  seed: Int,
) {
  set_time_limit(120s)
  var rng = random.new(seed), calm = Flight.random(edit rng)
  buffet = Buffet.random(edit rng)
  push = Axes.from(axis => {
    if rng.below(2) == 0 { 0.0 } else { strongest.along(axis) * (2.0 * rng.float() - 1.0) }
  })

  calm.send(:tune(Tuning { tilt: random_between(edit rng, 0.0, 8.0) }))
  var rough = copy calm
  calm.stream(2500, _ => push)
  rough.stream(2500, t => push + buffet.at(t))
  expect_near_center(rough.poses[2000..].map(pose => pose - calm.poses[2499]))
}
