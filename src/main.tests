// These tests run the real main on a simulated network and clock.
import math { tau }
import random
import tasks
import server/scenarios { checkpoint, send_sigterm, udp_connect_to, wait, write_bytes }
import ./axes { Axes, Axis }
import ./motion
import ./replies { axes_in, field, numbers, tick_of }
import ./scenes/client { centered, cue_request, send, send_burst, stream, tune, verdicts, zeros }

with scenarios

// Starts a fresh server, with two clients, "sim" and "console".
pub fn with_server(scenario: fn()) {
  scenarios.run(main, settings: ["--listen", "127.0.0.1:8090"], () => {
    udp_connect_to("sim", 8090)
    udp_connect_to("console", 8090)
    scenario()
  })
}

test "the platform starts at center, and tells a cue at the bridge that none of it was felt" {
  with_server(() => {
    reply = send("sim", "cue 1 2 0 -1 0 0 0.1\n")
    start = "refused 1 reason=bridge_attached tick={field(reply, "tick")}"
    deck = "state=boarding pose={zeros} legs={centered}"
    whole = "2.000000,0.000000,-1.000000,0.000000,0.000000,0.100000"
    expect reply == "{start} {deck} error={whole} scale=1.000000\n"

    status = send("sim", "status")
    expect status == "ok 1 tick={field(status, "tick")} {deck} error={zeros} scale=1.000000\n"
    expect send("sim", "cue 1 2 0 -1 0 0 0.1") == ""

    largest = send("sim", "cue 2 -10000 0 0 0 0 10000")
    expect largest.starts_with("refused 2 reason=bridge_attached ")
    expect field(largest, "error")
      == "-10000.000000,0.000000,0.000000,0.000000,0.000000,10000.000000"
    nothing = send("sim", "cue 3 0 0 0 0 0 0")
    expect nothing.starts_with("refused 3 ") and field(nothing, "error") == zeros

    detached = send("sim", "detach 4")
    expect detached.starts_with("ok 4 tick=") and field(detached, "state") == "parked"
    expect field(detached, "error") == zeros
    wait(500ms)
    later = send("sim", "status")
    expect field(later, "state") == "parked" and field(later, "pose") == zeros
  })
}

test "silence settles the platform, and then the bridge can attach" {
  with_server(() => {
    _ = send("sim", "detach 1")
    _ = send("sim", "cue 2 1 -1 2 0.1 0.2 0.3")
    wait(1s)
    reply = send("sim", "attach 3")
    expect reply.starts_with("refused 3 reason=still_moving ")
    expect field(reply, "state") == "settling"

    wait(20s)
    attached = send("sim", "attach 4")
    expect field(attached, "state") == "boarding" and field(attached, "legs") == centered
  })
}

test "a late or duplicate packet gets no reply, and status says where the numbers have got to" {
  with_server(() => {
    expect send("sim", "status").starts_with("ok 0 ")
    _ = send("sim", "detach 7")
    expect send("sim", "detach 7") == "" and send("sim", "cue 6 1 0 0 0 0 0") == ""
    reply = send("sim", "status")
    expect reply.starts_with("ok 7 ") and field(reply, "state") == "parked"
  })
}

test "a request with a mistake is told so, and doesn't use up its number" {
  with_server(() => {
    expect send("sim", "cue 1 nan 0 0 0 0 0").starts_with("invalid an acceleration ")
    expect send("sim", "detach 1").starts_with("ok 1 ")
  })
}

test "of two streams and an operator who all act at once, just one has its way" {
  with_server(() => {
    _ = send("sim", "detach 1")
    requests = ["cue 1 1 0 0 0 0 0", "cue 1 -1 0 0 0 0 0", "attach 1"]
    for i in 0..3 { udp_connect_to("client-{i}", 8090) }
    replies = simulate(only: [], () => tasks.map_index(3, i => send("client-{i}", requests[i])))
    expect replies.count(reply => reply.starts_with("ok 1 ")) == 1
    expect replies.count(reply => reply.starts_with("refused 1 ")) == 2
  })
}

const ones = "1.000000,1.000000,1.000000,1.000000,1.000000"
const first_fade = "fade=0.250000,0.250000,0.250000,1.000000,1.000000,1.000000"

test "settings are tuned whole or not at all, at the bridge and in another's flight" {
  with_server(() => {
    expect send("sim", "settings")
      == "ok 0 gain=1.000000,{ones} {first_fade} tilt=15.000000 lean=off motion=on\n"
    tuned = send("sim", "tune 1 tilt=4 gain=0.5,1,1,1,1,1")
    deck = "state=boarding pose={zeros} legs={centered} error={zeros} scale=1.000000"
    expect tuned == "ok 1 tick={field(tuned, "tick")} {deck}\n"

    too_far = send("sim", "tune 2 tilt=3 lean=15.1")
    expect too_far.starts_with("invalid ") and too_far.contains("lean")
    for bad in ["tilt=3 tilt=3", "gain=1,1", "fade=0,1,1,1,1,1", "tilt=nan", "speed=1", ""] {
      expect send("sim", "tune 2 {bad}").starts_with("invalid ")
    }

    expect send("sim", "tune 1 tilt=3") == ""
    expect send("sim", "settings")
      == "ok 1 gain=0.500000,{ones} {first_fade} tilt=4.000000 lean=off motion=on\n"

    _ = send("sim", "detach 2")
    first = send("sim", "cue 3 2 0 0 0 0 0")
    expect field(first, "pose") == "0.000100,0.000000,0.000000,0.000000,0.000000,0.000000"
    expect field(first, "error") == "1.000000,0.000000,0.000000,0.000000,0.000000,0.000000"
    expect field(first, "scale") == "1.000000"

    shallow = stream(500, _ => Axes { surge: 2.0 })[499]
    expect axes_in(shallow, "pose").pitch.is_near(0.070, 0.002)
    expect axes_in(shallow, "error").surge.is_near(1.32, 0.1)
    steeper = send("console", "tune 1 tilt=15")
    expect steeper.starts_with("ok 1 ") and field(steeper, "state") == "cueing"
    expect field(steeper, "error") == field(shallow, "error")
    expect send("console", "cue 2 0 0 0 0 0 0").starts_with("refused 2 reason=busy ")

    last = stream(300, _ => Axes { surge: 2.0 })[299]
    expect axes_in(last, "pose").pitch.is_near(0.102, 0.002)
    expect axes_in(last, "error").surge.is_near(1.0, 0.1)
  })
}

test "a console that tunes during a steady pull doesn't bring its jolt back" {
  with_server(() => {
    _ = send("sim", "detach 1")
    (replies, _) = tasks.all(
      () => stream(600, _ => Axes { heave: -4.0 }),
      () => {
        wait(3s)
        for at, settings in ["gain=1,1,0.2,1,1,1", "gain=1,1,2,1,1,1", "fade=5,5,5,5,5,5"] {
          tune("console", at + 1, settings)
          wait(1s)
        }
      },
    )
    expect replies[300..].all(reply => axes_in(reply, "error").heave.is_near(-4.0, 0.17))
  })
}

test "fade sets how long a jolt lasts" {
  (fade, error) = each(("", -0.40), ("1", -0.18), ("0.05", -0.96))
  with_server(() => {
    _ = send("sim", "detach 1")
    if fade != "" { tune("sim", 2, "fade=0.25,0.25,{fade},1,1,1") }
    expect axes_in(stream(10, _ => Axes { heave: -1.0 })[9], "error").heave.is_near(error, 0.05)
  })
}

fn chop(tick: Int) -> F64 { 0.5 * (tau * F64(tick) / 20.0).sin() }

test "lean holds a roll back, and the chop goes on through it" {
  lean = each(2, 0)
  with_server(() => {
    _ = send("sim", "detach 1")
    tune("sim", 2, "lean={lean}")
    replies =
      stream(600, tick => Axes { heave: chop(tick), roll: if tick < 100 { 0.4 } else { 0.0 } })

    expect replies.all(reply => field(reply, "scale") == "1.000000")
    expect replies.all(reply => axes_in(reply, "error").sway.abs() <= 0.36)

    // The chop is felt as it is with no roll, but for the 0.006 m/s² that 2° takes off the seat.
    // That can count twice, since a jolt may make up for it, and creeping then takes that back.
    var level = motion.at_rest
    for at, reply in replies {
      error = level.step(Axes { heave: chop(at) }).error()
      expect axes_in(reply, "error").heave.is_near(error.heave, 0.012)
    }

    widest = replies.map(reply => axes_in(reply, "pose").roll.abs()).max() else panic("no replies")
    if lean == 0 {
      expect widest == 0.0
    } else {
      expect 0.017 < widest < 0.035 and axes_in(replies[0], "error").roll.abs() <= 0.07
    }
  })
}

test "tunes don't prolong a stream, and settings last through parking and the bridge" {
  with_server(() => {
    _ = send("sim", "detach 1")
    cue = send("sim", "cue 2 0.01 0 0 0 0 0")
    var number = 3, state = ""
    while state != "parked" {
      wait(50ms)
      tuned = send("sim", "tune {number} tilt=6")
      state = field(tuned, "state")
      expect tick_of(tuned) < tick_of(cue) + if state == "cueing" { 30 } else { 2000 }
      number += 1
    }

    expect send("sim", "attach {number}").starts_with("ok {number} ")
    expect field(send("sim", "settings"), "tilt") == "6.000000"
  })
}

test "of consoles that tune at once, each has its own setting, and one has all that they share" {
  with_server(() => {
    requests = ["tilt=1 lean=1 gain=0,0,0,0,0,0", "lean=2 tilt=2 fade=2,2,2,2,2,2", "tilt=3 lean=3"]
    for i in 0..3 { udp_connect_to("console-{i}", 8090) }
    _ = simulate(only: [], () => tasks.map_index(3, i => tune("console-{i}", 1, requests[i])))
    reply = send("sim", "settings")
    expect field(reply, "tilt") == field(reply, "lean")
    expect field(reply, "gain") == zeros and numbers(reply, "fade") == List.filled(6, 2.0)
  })
}

test "the motion switch is tuned like any setting, and refuses cues until it's on again" {
  with_server(() => {
    expect send("sim", "settings").ends_with(" tilt=15.000000 lean=off motion=on\n")
    off = send("sim", "tune 1 motion=off")
    expect off.starts_with("ok 1 ") and field(off, "state") == "boarding"
    expect send("sim", "cue 2 1 0 0 0 0 0").starts_with("refused 2 reason=bridge_attached ")

    for bad in ["tilt=4 motion=1", "motion=on motion=on", "motion="] {
      advice = send("sim", "tune 3 {bad}")
      expect advice.starts_with("invalid ") and advice.contains("motion")
    }

    expect send("sim", "tune 2 motion=on") == ""
    current = send("sim", "settings")
    expect current.starts_with("ok 2 ")
    expect current.ends_with(" tilt=15.000000 lean=off motion=off\n")

    detached = send("sim", "detach 3")
    expect detached.starts_with("ok 3 ") and field(detached, "state") == "parked"
    reply = send("sim", "cue 4 2 0 0 0 0 0")
    start = "refused 4 reason=motion_off tick={field(reply, "tick")}"
    deck = "state=parked pose={zeros} legs={centered}"
    whole = "2.000000,0.000000,0.000000,0.000000,0.000000,0.000000"
    expect reply == "{start} {deck} error={whole} scale=1.000000\n"
    expect send("sim", "cue 4 2 0 0 0 0 0") == ""

    tune("sim", 5, "motion=on tilt=4")
    expect stream(100, _ => Axes {}).all(answer => answer.starts_with("ok "))
    first = stream(1, _ => Axes { surge: 2.0 })[0]
    expect field(first, "state") == "cueing" and field(first, "error") == zeros
    expect field(first, "pose") == "0.000200,0.000000,0.000000,0.000000,0.000000,0.000000"
  })
}

test "a console brings the deck home and attaches the bridge, while the simulator streams on" {
  with_server(() => {
    _ = send("sim", "detach 1")
    (replies, _) = tasks.all(
      () => stream(800, _ => Axes { surge: 0.01 }),
      () => {
        wait(1s)
        expect send("console", "attach 1").starts_with("refused 1 reason=still_moving ")
        tune("console", 2, "motion=off")
        expect send("console", "cue 3 0 0 0 0 0 0").starts_with("refused 3 reason=motion_off ")
        wait(6s)
        expect field(send("console", "status"), "state") == "parked"
        expect send("console", "attach 4").starts_with("ok 4 ")
      },
    )

    expect verdicts(replies) == ["ok", "motion_off", "bridge_attached"]
  })
}

test "a tilted deck creeps home once the motion is off, and the bridge has to wait for it" {
  with_server(() => {
    _ = send("sim", "detach 1")
    (replies, _) = tasks.all(
      () => stream(500, _ => Axes { surge: 2.0 }),
      () => {
        wait(2s)
        expect axes_in(send("console", "status"), "pose").pitch.is_near(0.072, 0.005)
        tune("console", 1, "motion=off")
        wait(20ms)
        expect field(send("console", "status"), "state") == "settling"
        wait(1980ms)
        moving = send("console", "attach 2")
        expect moving.starts_with("refused 2 reason=still_moving ")
        expect axes_in(moving, "pose").pitch.is_near(0.039, 0.005)
      },
    )

    expect verdicts(replies) == ["ok", "motion_off"]
  })
}

test "turning the motion back on during a steady pull doesn't bring its jolt back" {
  with_server(() => {
    _ = send("sim", "detach 1")
    (replies, _) = tasks.all(
      () => stream(800, _ => Axes { heave: -4.0 }),
      () => {
        wait(3s)
        tune("console", 1, "motion=off")
        wait(2s)
        tune("console", 2, "motion=on")
      },
    )

    expect verdicts(replies) == ["ok", "motion_off", "ok"]
    expect replies[300..].all(reply => axes_in(reply, "error").heave.is_near(-4.0, 0.17))
  })
}

test "a datagram that isn't a request gets no reply" {
  with_server(() => {
    expect send("sim", send("sim", "status")) == ""
    expect send("sim", send("sim", "cue")) == ""
    expect send("sim", send("sim", "settings")) == ""
    expect send("sim", [0, 1, 0xff]) == ""
    expect send("sim", "status{" ".repeat(max_datagram_size)}") == ""
    expect send("sim", "status").starts_with("ok ")
  })
}

test "a datagram may have 1,024 bytes, and no more" {
  with_server(() => {
    expect send("sim", "status".pad_end(1025)) == ""
    expect send("sim", "status".pad_end(1024)).starts_with("ok 0 ")
  })
}

test "SIGTERM stops the server at once" {
  with_server(() => {
    since = checkpoint()
    send_sigterm()
    expect since.exit_codes() == [0] and checkpoint().at - since.at < 1000
  })
}

// A buffet of 5 Hz, which begins at its peak.
fn buffet(tick: Int) -> F64 { (tau * F64(tick) / 20.0).cos() }

// The farthest that the deck is from center on each axis, in any of the replies.
fn farthest(replies: [Text]) -> Axes {
  poses = replies.map(reply => axes_in(reply, "pose"))
  Axes.from(axis => poses.map(pose => pose.along(axis).abs()).max() else panic("no replies"))
}

test "a stream that stops in a buffet leaves the deck about where it was" {
  set_time_limit(120s)
  (peak, last) = (each(Axes { roll: 1.0 }, Axes { heave: 2.0 }), each(300..310))
  with_server(() => {
    _ = send("sim", "detach 1")
    var replies = stream(last + 1, tick => peak * buffet(tick))
    while field(replies[replies.size - 1], "state") != "parked" {
      wait(50ms)
      replies.push(send("sim", "status"))
      expect replies.size < 1000
    }

    expect farthest(replies).roll.to_degrees() < 1.0 and farthest(replies).heave < 0.1
  })
}

test "a lone cue and a slow stream are played" {
  with_server(() => {
    _ = send("sim", "detach 1")
    first = send("sim", "cue 2 2 0 0 0 0 0")
    expect field(first, "pose") == "0.000200,0.000000,0.000000,0.000000,0.000000,0.000000"
    expect field(first, "error") == zeros

    for number in 3..23 {
      wait(85ms)
      expect field(send("sim", "status"), "state") == "cueing"
      _ = send("sim", "cue {number} 2 0 0 0 0 0")
    }

    last = send("sim", "status")
    expect tick_of(last) == tick_of(first) + 200
    pose = axes_in(last, "pose")
    expect pose.surge.is_near(0.37, 0.03) and pose.pitch.is_near(0.072, 0.005)
  })
}

// The share of the buffet on one axis that the pilot felt, by the replies from `start` on.
fn share_felt(replies: [Text], start: Int, axis: Axis, cue_at: fn(Int) -> Axes) -> F64 {
  var asked = 0.0, felt = 0.0
  for at in start..replies.size {
    (cue, wave) = (cue_at(at), buffet(at))
    asked += cue.along(axis) * wave
    felt += (cue - axes_in(replies[at], "error")).along(axis) * wave
  }

  felt / asked
}

fn rough_takeoff(yaw: F64, tick: Int) -> Axes {
  Axes { surge: 3.0 } + Axes { pitch: 0.5, yaw } * buffet(tick)
}

test "with lean set, a takeoff on a rough runway tilts unnoticed, and holds its heading" {
  set_time_limit(120s)
  (lean, yaw) = (each(1, 5), each(0.0, 1.0))
  with_server(() => {
    _ = send("sim", "detach 1")
    tune("sim", 2, "lean={lean}")
    replies = stream(1000, tick => rough_takeoff(yaw, tick))
    pitches = replies.map(reply => axes_in(reply, "pose").pitch.to_degrees())
    for at in 20..1000 { expect (pitches[at] - pitches[at - 20]).abs() <= 0.52 }
    expect farthest(replies).yaw.to_degrees() < 1.0

    if yaw == 0.0 {
      expect pitches[699..].all(pitch => pitch >= 14.0)
      expect share_felt(replies, 900, :pitch, tick => rough_takeoff(yaw, tick)) >= 0.9
    }
  })
}

// For a stream that's out of step with the ticks, which can't wait for its replies as `stream`
// does. Sends each cue at its time, in seconds from now, and returns the console's statuses
// meanwhile.
fn stream_at(times: [F64], cue_at: fn(Int) -> Axes) -> List<Text> {
  (_, watched) = tasks.all(
    () => tasks.map_index(times.size, at => {
      _ = tasks.sleep(Duration.from_ms((times[at] * 1000.0).round().to_int_clamped(0, 60_000)))
      send("sim", cue_request(at + 2, cue_at(at)))
    }),
    () => List.filled_by((times[times.size - 1] * 20.0).to_int_clamped(0, 1200), _ => {
      wait(47ms)
      send("console", "status")
    }),
  )
  watched
}

test "at 60 or 120 cues a second, a rotor's vibration only makes the deck tremble" {
  set_time_limit(120s)
  (rate, start) = (each(60, 120), F64(each(0..10)) / 1000.0)
  with_server(() => {
    _ = send("sim", "detach 1")
    times = List.filled_by(10 * rate, at => start + F64(at) / F64(rate))
    watched = stream_at(times, at => Axes { roll: (tau * 19.8 * (times[at] - start)).cos() })
    expect 0.0 < farthest(watched).roll.to_degrees() < 1.0
  })
}

test "at any rate, a vibration only makes the deck tremble, even one that beats with the ticks" (
  seed: Int,
) {
  set_time_limit(120s)
  var rng = random.new(seed), rate = 0.0, hertz = 0.0

  // Cues fall on the ticks in a pattern that repeats. The worst vibration is just off its rhythm.
  while not (5.0 <= hertz <= 0.4 * rate) {
    rate = 50.0 + 200.0 * rng.float().powi(2)
    hertz = (rate * F64(1 + rng.below(2)) - 100.0 * F64(1 + rng.below(3))).abs()
    hertz += 0.4 * (rng.float() - 0.5)
  }

  // Each cue is up to half a millisecond out, and as much again by the simulated clock's rounding.
  (start, count) = (0.01 * rng.float(), (4.0 * rate).to_int_clamped(0, 1000))
  times = List.filled_by(count, at => start + F64(at) / rate + 0.001 * rng.float())
  peak = Axes { surge: 2.0, sway: 2.0, heave: 2.0, roll: 1.0, pitch: 1.0, yaw: 1.0 }
  with_server(() => {
    _ = send("sim", "detach 1")
    moved = farthest(stream_at(times, at => peak * (tau * hertz * F64(at) / rate).cos()))
    expect 0.0 < moved.angular().max_abs_component().to_degrees() < 1.0
    expect moved.linear().max_abs_component() < 0.05
  })
}

test "motion=on takes up a buffet where it is" {
  set_time_limit(120s)
  (peak, on) = (each(Axes { roll: 0.5 }, Axes { heave: 2.0 }), each(500..510))
  with_server(() => {
    _ = send("sim", "detach 1")
    replies = stream(on + 700, tick => {
      if tick == 300 { tune("console", 1, "motion=off") }
      if tick == on { tune("console", 2, "motion=on") }
      peak * buffet(tick)
    })

    expect verdicts(replies) == ["ok", "motion_off", "ok"]
    expect farthest(replies).roll.to_degrees() < 1.0 and farthest(replies).heave < 0.1

    axis: Axis = if peak.roll > 0.0 { :roll } else { :heave }
    expect share_felt(replies, on + 100, axis, tick => peak * buffet(tick)) > 0.9
  })
}

test "a new fade takes up a buffet where it is" {
  with_server(() => {
    _ = send("sim", "detach 1")
    tune("console", 1, "fade=0.25,0.25,0.25,0.1,1,1")
    replies = stream(1105, tick => {
      if tick == 505 { tune("console", 2, "fade=0.25,0.25,0.25,1,1,1") }
      Axes { roll: 0.5 * (tau * F64(tick) / 50.0).cos() }
    })

    expect farthest(replies).roll.to_degrees() < 1.0
  })
}

fn rough_pull(pull: F64, size: F64, tick: Int) -> Axes {
  Axes { heave: pull + size * buffet(tick) }
}

test "a buffet in a gentle pull is given from near center" {
  set_time_limit(120s)
  (pull, size) = each((-1.0, 1.0), (-1.0, 2.0), (-0.5, 1.0))
  with_server(() => {
    _ = send("sim", "detach 1")
    replies = stream(1500, tick => rough_pull(pull, size, tick))
    expect farthest(replies[1000..]).heave < 0.1
    expect share_felt(replies, 1000, :heave, tick => rough_pull(pull, size, tick)) >= 0.8
  })
}

test "a single bump has no rebound" {
  with_server(() => {
    _ = send("sim", "detach 1")
    _ = stream(10, _ => Axes {})
    bump = stream(10, _ => Axes { heave: -5.0 })
    expect axes_in(bump[0], "error").heave.abs() <= 0.2
    expect stream(200, _ => Axes {}).all(reply => -axes_in(reply, "error").heave <= 0.17)
  })
}
