// Cues that shake. ../buffet.tests draws many more, and flies them without the network.
import math { tau }
import random
import tasks
import server/scenarios { wait }
import ../axes { Axes, Axis }
import ../main { with_server }
import ../replies { axes_in, field, numbers, tick_of }
import ./client { cue_request, send, stream, tune, verdicts }

with scenarios

// A buffet of 5 Hz, which begins at its peak.
fn buffet(tick: Int) -> F64 { (tau * F64(tick) / 20.0).cos() }

// The farthest that the deck is from center on each axis, in any of the replies.
fn farthest(replies: [Text]) -> Axes {
  poses = replies.map(reply => axes_in(reply, "pose"))
  Axes.from(axis => poses.map(pose => pose.along(axis).abs()).max() else panic("no replies"))
}

// The share of the buffet on one axis that the pilot felt, by the replies from `start` on.
fn share_felt(replies: [Text], start: Int, axis: Axis, cue_at: fn(Int) -> Axes) -> F64 {
  var asked = 0.0, felt = 0.0
  for at in start..replies.size {
    (cue, wave) = (cue_at(at), buffet(at))
    asked += cue.along(axis) * wave
    felt += (cue - axes_in(replies[at], "error")).along(axis) * wave
  }

  felt / asked
}

test "a single bump has no rebound" {
  with_server(() => {
    _ = send("sim", "detach 1")
    _ = stream(10, _ => Axes {})
    bump = stream(10, _ => Axes { heave: -5.0 })
    expect axes_in(bump[0], "error").heave.abs() <= 0.2
    expect stream(200, _ => Axes {}).all(reply => -axes_in(reply, "error").heave <= 0.17)
  })
}

// Streams a bump and then zeros, and returns the most that's felt the other way during the zeros.
fn rebound_of_bump(calm_ticks: Int) -> F64 {
  replies = stream(10 + calm_ticks, tick => Axes { heave: if tick < 10 { -2.0 } else { 0.0 } })
  replies[10..].map(reply => -axes_in(reply, "error").heave).max() else panic("no replies")
}

test "a second bump has a rebound only if it comes within half a second of the first" {
  calm_ticks = each(20, 60)
  with_server(() => {
    _ = send("sim", "detach 1")
    expect rebound_of_bump(calm_ticks) <= 0.17
    rebound = rebound_of_bump(200)
    expect if calm_ticks == 20 { rebound.is_near(0.96, 0.02) } else { rebound <= 0.17 }
  })
}

test "an overdue cue counts for none of the tick in which the next one comes" {
  with_server(() => {
    _ = send("sim", "detach 1")
    bump = stream(11, tick => Axes { heave: if tick == 10 { -5.0 } else { 0.0 } })[10]
    wait(102ms)  // With a round trip, that's halfway through the eleventh tick.
    late = send("sim", "cue 13 0 0 0 0 0 0")
    expect tick_of(late) == tick_of(bump) + 11 and field(late, "state") == "cueing"
    expect field(late, "error") == "0.000000,0.000000,-0.095000,0.000000,0.000000,0.000000"
  })
}

fn rough_pull(pull: F64, size: F64, tick: Int) -> Axes {
  Axes { heave: pull + size * buffet(tick) }
}

test "a buffet in a gentle pull is given from near center" {
  set_time_limit(120s)
  (pull, size) = each((-1.0, 1.0), (-1.0, 2.0), (-0.5, 1.0))
  with_server(() => {
    _ = send("sim", "detach 1")
    replies = stream(1500, tick => rough_pull(pull, size, tick))
    expect farthest(replies[1000..]).heave < 0.1
    expect share_felt(replies, 1000, :heave, tick => rough_pull(pull, size, tick)) >= 0.8
  })
}

fn rough_takeoff(yaw: F64, tick: Int) -> Axes {
  Axes { surge: 3.0 } + Axes { pitch: 0.5, yaw } * buffet(tick)
}

test "with lean set, a takeoff on a rough runway tilts unnoticed, and holds its heading" {
  set_time_limit(120s)
  (lean, yaw) = (each(1, 5), each(0.0, 1.0))
  with_server(() => {
    _ = send("sim", "detach 1")
    tune("sim", 2, "lean={lean}")
    replies = stream(1000, tick => rough_takeoff(yaw, tick))
    pitches = replies.map(reply => axes_in(reply, "pose").pitch.to_degrees())
    for at in 20..1000 { expect (pitches[at] - pitches[at - 20]).abs() <= 0.52 }
    expect farthest(replies).yaw.to_degrees() < 1.0

    if yaw == 0.0 {
      expect pitches[699..].all(pitch => pitch >= 14.0)
      expect share_felt(replies, 900, :pitch, tick => rough_takeoff(yaw, tick)) >= 0.9
    }
  })
}

test "a takeoff in a buffet of half strength tilts as fast as README.md says" {
  set_time_limit(120s)
  with_server(() => {
    _ = send("sim", "detach 1")
    replies = stream(1500, tick => {
      push = Axes { surge: 2.5 * min(1.0, F64(tick) / 300.0) }
      push + Axes { surge: 1.0, heave: 1.0, pitch: -0.5 } * buffet(tick)
    })

    pitches = replies.map(reply => axes_in(reply, "pose").pitch.to_degrees())
    rates = List.filled_by(1400, at => (pitches[at + 100] - pitches[at]).abs())
    expect (rates.max() else panic("no replies")).is_near(3.39, 0.05)
    expect pitches[1499].is_near(14.8, 0.1)
    expect replies.all(reply => numbers(reply, "legs").all(length => 2.45 <= length <= 3.15))
  })
}

test "a stream that stops in a buffet leaves the deck about where it was" {
  set_time_limit(120s)
  (peak, last) = (each(Axes { roll: 1.0 }, Axes { heave: 2.0 }), each(300..310))
  with_server(() => {
    _ = send("sim", "detach 1")
    var replies = stream(last + 1, tick => peak * buffet(tick))
    while field(replies[replies.size - 1], "state") != "parked" {
      wait(50ms)
      replies.push(send("sim", "status"))
      expect replies.size < 1000
    }

    expect farthest(replies).roll.to_degrees() < 1.0 and farthest(replies).heave < 0.1
  })
}

test "motion=on takes up a buffet where it is" {
  set_time_limit(120s)
  (peak, on) = (each(Axes { roll: 0.5 }, Axes { heave: 2.0 }), each(500..510))
  with_server(() => {
    _ = send("sim", "detach 1")
    replies = stream(on + 700, tick => {
      if tick == 300 { tune("console", 1, "motion=off") }
      if tick == on { tune("console", 2, "motion=on") }
      peak * buffet(tick)
    })

    expect verdicts(replies) == ["ok", "motion_off", "ok"]
    expect farthest(replies).roll.to_degrees() < 1.0 and farthest(replies).heave < 0.1

    axis: Axis = if peak.roll > 0.0 { :roll } else { :heave }
    expect share_felt(replies, on + 100, axis, tick => peak * buffet(tick)) > 0.9
  })
}

test "a new fade takes up a buffet where it is" {
  with_server(() => {
    _ = send("sim", "detach 1")
    tune("console", 1, "fade=0.25,0.25,0.25,0.1,1,1")
    replies = stream(1105, tick => {
      if tick == 505 { tune("console", 2, "fade=0.25,0.25,0.25,1,1,1") }
      Axes { roll: 0.5 * (tau * F64(tick) / 50.0).cos() }
    })

    expect farthest(replies).roll.to_degrees() < 1.0
  })
}

// For a stream that's out of step with the ticks, which can't wait for its replies as `stream`
// does. Sends each cue at its time, in seconds from now, and returns the console's statuses
// meanwhile.
fn stream_at(times: [F64], cue_at: fn(Int) -> Axes) -> List<Text> {
  (_, watched) = tasks.all(
    () => tasks.map_index(times.size, at => {
      _ = tasks.sleep(Duration.from_ms((times[at] * 1000.0).round().to_int_clamped(0, 60_000)))
      send("sim", cue_request(at + 2, cue_at(at)))
    }),
    () => List.filled_by((times[times.size - 1] * 20.0).to_int_clamped(0, 1200), _ => {
      wait(47ms)
      send("console", "status")
    }),
  )
  watched
}

test "at 60 or 120 cues a second, a rotor's vibration only makes the deck tremble" {
  set_time_limit(120s)
  (rate, start) = (each(60, 120), F64(each(0..10)) / 1000.0)
  with_server(() => {
    _ = send("sim", "detach 1")
    times = List.filled_by(10 * rate, at => start + F64(at) / F64(rate))
    watched = stream_at(times, at => Axes { roll: (tau * 19.8 * (times[at] - start)).cos() })
    expect 0.0 < farthest(watched).roll.to_degrees() < 1.0
  })
}

test "at any rate, a vibration only makes the deck tremble, even one that beats with the ticks" (
  seed: Int,
) {
  set_time_limit(120s)
  var rng = random.new(seed), rate = 0.0, hertz = 0.0

  // Cues fall on the ticks in a pattern that repeats. The worst vibration is just off its rhythm.
  while not (5.0 <= hertz <= 0.4 * rate) {
    rate = 50.0 + 200.0 * rng.float().powi(2)
    hertz = (rate * F64(1 + rng.below(2)) - 100.0 * F64(1 + rng.below(3))).abs()
    hertz += 0.4 * (rng.float() - 0.5)
  }

  // Each cue is up to half a millisecond out, and as much again by the simulated clock's rounding.
  (start, count) = (0.01 * rng.float(), (4.0 * rate).to_int_clamped(0, 1000))
  times = List.filled_by(count, at => start + F64(at) / rate + 0.001 * rng.float())
  peak = Axes { surge: 2.0, sway: 2.0, heave: 2.0, roll: 1.0, pitch: 1.0, yaw: 1.0 }
  with_server(() => {
    _ = send("sim", "detach 1")
    moved = farthest(stream_at(times, at => peak * (tau * hertz * F64(at) / rate).cos()))
    expect 0.0 < moved.angular().max_abs_component().to_degrees() < 1.0
    expect moved.linear().max_abs_component() < 0.05
  })
}
