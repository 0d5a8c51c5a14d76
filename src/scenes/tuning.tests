// Changing the settings, and what each does to a flight.
import math { tau }
import tasks
import server/scenarios { udp_connect_to, wait }
import ../axes { Axes }
import ../main { with_server }
import ../motion { at_rest, play }
import ../replies { axes_in, field, numbers, tick_of }
import ./client { centered, send, stream, tune, zeros }

with scenarios

const ones = "1.000000,1.000000,1.000000,1.000000,1.000000"
const first_fade = "fade=0.250000,0.250000,0.250000,1.000000,1.000000,1.000000"

test "settings are tuned whole or not at all, at the bridge and in another's flight" {
  with_server(() => {
    expect send("sim", "settings")
      == "ok 0 gain=1.000000,{ones} {first_fade} tilt=15.000000 lean=off motion=on\n"
    tuned = send("sim", "tune 1 tilt=4 gain=0.5,1,1,1,1,1")
    deck = "state=boarding pose={zeros} legs={centered} error={zeros} scale=1.000000"
    expect tuned == "ok 1 tick={field(tuned, "tick")} {deck}\n"

    too_far = send("sim", "tune 2 tilt=3 lean=15.1")
    expect too_far.starts_with("invalid ") and too_far.contains("lean")
    for bad in ["tilt=3 tilt=3", "gain=1,1", "fade=0,1,1,1,1,1", "tilt=nan", "speed=1", ""] {
      expect send("sim", "tune 2 {bad}").starts_with("invalid ")
    }

    expect send("sim", "tune 1 tilt=3") == ""
    expect send("sim", "settings")
      == "ok 1 gain=0.500000,{ones} {first_fade} tilt=4.000000 lean=off motion=on\n"

    _ = send("sim", "detach 2")
    first = send("sim", "cue 3 2 0 0 0 0 0")
    expect field(first, "pose") == "0.000100,0.000000,0.000000,0.000000,0.000000,0.000000"
    expect field(first, "error") == "1.000000,0.000000,0.000000,0.000000,0.000000,0.000000"
    expect field(first, "scale") == "1.000000"

    shallow = stream(500, _ => Axes { surge: 2.0 })[499]
    expect axes_in(shallow, "pose").pitch.is_near(0.070, 0.002)
    expect axes_in(shallow, "error").surge.is_near(1.32, 0.1)
    steeper = send("console", "tune 1 tilt=15")
    expect steeper.starts_with("ok 1 ") and field(steeper, "state") == "cueing"
    expect field(steeper, "error") == field(shallow, "error")
    expect send("console", "cue 2 0 0 0 0 0 0").starts_with("refused 2 reason=busy ")

    last = stream(300, _ => Axes { surge: 2.0 })[299]
    expect axes_in(last, "pose").pitch.is_near(0.102, 0.002)
    expect axes_in(last, "error").surge.is_near(1.0, 0.1)
  })
}

test "tunes don't prolong a stream, and settings last through parking and the bridge" {
  with_server(() => {
    _ = send("sim", "detach 1")
    cue = send("sim", "cue 2 0.01 0 0 0 0 0")
    var number = 3, state = ""
    while state != "parked" {
      wait(50ms)
      tuned = send("sim", "tune {number} tilt=6")
      state = field(tuned, "state")
      expect tick_of(tuned) < tick_of(cue) + if state == "cueing" { 30 } else { 2000 }
      number += 1
    }

    expect send("sim", "attach {number}").starts_with("ok {number} ")
    expect field(send("sim", "settings"), "tilt") == "6.000000"
  })
}

test "of consoles that tune at once, each has its own setting, and one has all that they share" {
  with_server(() => {
    requests = ["tilt=1 lean=1 gain=0,0,0,0,0,0", "lean=2 tilt=2 fade=2,2,2,2,2,2", "tilt=3 lean=3"]
    for i in 0..3 { udp_connect_to("console-{i}", 8090) }
    _ = simulate(only: [], () => tasks.map_index(3, i => tune("console-{i}", 1, requests[i])))
    reply = send("sim", "settings")
    expect field(reply, "tilt") == field(reply, "lean")
    expect field(reply, "gain") == zeros and numbers(reply, "fade") == List.filled(6, 2.0)
  })
}

test "a console that tunes during a steady pull doesn't bring its jolt back" {
  with_server(() => {
    _ = send("sim", "detach 1")
    (replies, _) = tasks.all(
      () => stream(600, _ => Axes { heave: -4.0 }),
      () => {
        wait(3s)
        for at, settings in ["gain=1,1,0.2,1,1,1", "gain=1,1,2,1,1,1", "fade=5,5,5,5,5,5"] {
          tune("console", at + 1, settings)
          wait(1s)
        }
      },
    )
    expect replies[300..].all(reply => axes_in(reply, "error").heave.is_near(-4.0, 0.17))
  })
}

test "fade sets how long a jolt lasts" {
  (fade, error) = each(("", -0.40), ("1", -0.18), ("0.05", -0.96))
  with_server(() => {
    _ = send("sim", "detach 1")
    if fade != "" { tune("sim", 2, "fade=0.25,0.25,{fade},1,1,1") }
    expect axes_in(stream(10, _ => Axes { heave: -1.0 })[9], "error").heave.is_near(error, 0.05)
  })
}

fn chop(tick: Int) -> F64 { 0.5 * (tau * F64(tick) / 20.0).sin() }

test "lean holds a roll back, and the chop goes on through it" {
  lean = each(2, 0)
  with_server(() => {
    _ = send("sim", "detach 1")
    tune("sim", 2, "lean={lean}")
    replies =
      stream(600, tick => Axes { heave: chop(tick), roll: if tick < 100 { 0.4 } else { 0.0 } })

    expect replies.all(reply => field(reply, "scale") == "1.000000")
    expect replies.all(reply => axes_in(reply, "error").sway.abs() <= 0.36)

    // The chop is felt as it is with no roll, but for the 0.006 m/s² that 2° takes off the seat.
    // That can count twice, since a jolt may make up for it, and creeping then takes that back.
    var level = at_rest
    for at, reply in replies {
      error = play(edit level, Axes { heave: chop(at) }).error()
      expect axes_in(reply, "error").heave.is_near(error.heave, 0.012)
    }

    widest = replies.map(reply => axes_in(reply, "pose").roll.abs()).max() else panic("no replies")
    if lean == 0 {
      expect widest == 0.0
    } else {
      expect 0.017 < widest < 0.035 and axes_in(replies[0], "error").roll.abs() <= 0.07
    }
  })
}
