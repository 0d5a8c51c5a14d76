// Turning the motion off and on.
import tasks
import server/scenarios { wait }
import ../axes { Axes }
import ../main { with_server }
import ../replies { axes_in, field, numbers, tick_of }
import ./client { centered, send, stream, tune, verdicts, zeros }

with scenarios

test "the motion switch is tuned like any setting, and refuses cues until it's on again" {
  with_server(() => {
    expect send("sim", "settings").ends_with(" tilt=15.000000 lean=off motion=on\n")
    off = send("sim", "tune 1 motion=off")
    expect off.starts_with("ok 1 ") and field(off, "state") == "boarding"
    expect send("sim", "cue 2 1 0 0 0 0 0").starts_with("refused 2 reason=bridge_attached ")

    for bad in ["tilt=4 motion=1", "motion=on motion=on", "motion="] {
      advice = send("sim", "tune 3 {bad}")
      expect advice.starts_with("invalid ") and advice.contains("motion")
    }

    expect send("sim", "tune 2 motion=on") == ""
    current = send("sim", "settings")
    expect current.starts_with("ok 2 ")
    expect current.ends_with(" tilt=15.000000 lean=off motion=off\n")

    detached = send("sim", "detach 3")
    expect detached.starts_with("ok 3 ") and field(detached, "state") == "parked"
    reply = send("sim", "cue 4 2 0 0 0 0 0")
    start = "refused 4 reason=motion_off tick={field(reply, "tick")}"
    deck = "state=parked pose={zeros} legs={centered}"
    whole = "2.000000,0.000000,0.000000,0.000000,0.000000,0.000000"
    expect reply == "{start} {deck} error={whole} scale=1.000000\n"
    expect send("sim", "cue 4 2 0 0 0 0 0") == ""

    tune("sim", 5, "motion=on tilt=4")
    expect stream(100, _ => Axes {}).all(answer => answer.starts_with("ok "))
    first = stream(1, _ => Axes { surge: 2.0 })[0]
    expect field(first, "state") == "cueing" and field(first, "error") == zeros
    expect field(first, "pose") == "0.000200,0.000000,0.000000,0.000000,0.000000,0.000000"
  })
}

test "a console brings the deck home and attaches the bridge, while the simulator streams on" {
  with_server(() => {
    _ = send("sim", "detach 1")
    (replies, _) = tasks.all(
      () => stream(800, _ => Axes { surge: 0.01 }),
      () => {
        wait(1s)
        expect send("console", "attach 1").starts_with("refused 1 reason=still_moving ")
        tune("console", 2, "motion=off")
        expect send("console", "cue 3 0 0 0 0 0 0").starts_with("refused 3 reason=motion_off ")
        wait(6s)
        expect field(send("console", "status"), "state") == "parked"
        expect send("console", "attach 4").starts_with("ok 4 ")
      },
    )

    expect verdicts(replies) == ["ok", "motion_off", "bridge_attached"]
  })
}

test "a console that has used its port before has to count on from its status to stop a flight" {
  with_server(() => {
    _ = send("sim", "detach 1")
    tune("console", 7, "tilt=4")
    _ = stream(100, _ => Axes { surge: 2.0 })
    expect send("console", "tune 1 motion=off") == ""
    expect verdicts(stream(1, _ => Axes { surge: 2.0 })) == ["ok"]

    expect send("console", "status").starts_with("ok 7 ")
    tune("console", 8, "motion=off")
    expect verdicts(stream(1, _ => Axes { surge: 2.0 })) == ["motion_off"]
    wait(20s)
    expect field(send("console", "status"), "state") == "parked"
    expect field(send("console", "attach 9"), "state") == "boarding"
  })
}

test "a tilted deck creeps home once the motion is off, and the bridge has to wait for it" {
  with_server(() => {
    _ = send("sim", "detach 1")
    (replies, _) = tasks.all(
      () => stream(500, _ => Axes { surge: 2.0 }),
      () => {
        wait(2s)
        expect axes_in(send("console", "status"), "pose").pitch.is_near(0.072, 0.005)
        tune("console", 1, "motion=off")
        wait(20ms)
        expect field(send("console", "status"), "state") == "settling"
        wait(1980ms)
        moving = send("console", "attach 2")
        expect moving.starts_with("refused 2 reason=still_moving ")
        expect axes_in(moving, "pose").pitch.is_near(0.039, 0.005)
      },
    )

    expect verdicts(replies) == ["ok", "motion_off"]
  })
}

test "turning the motion back on during a steady pull doesn't bring its jolt back" {
  with_server(() => {
    _ = send("sim", "detach 1")
    (replies, _) = tasks.all(
      () => stream(800, _ => Axes { heave: -4.0 }),
      () => {
        wait(3s)
        tune("console", 1, "motion=off")
        wait(2s)
        tune("console", 2, "motion=on")
      },
    )

    expect verdicts(replies) == ["ok", "motion_off", "ok"]
    expect replies[300..].all(reply => axes_in(reply, "error").heave.is_near(-4.0, 0.17))
  })
}

test "anyone's cue that's refused just before motion=on takes the first jolt from a new stream" {
  pause = each(0ms, 90ms)
  with_server(() => {
    _ = send("sim", "detach 1")
    tune("console", 1, "motion=off")
    expect send("console", "cue 2 0 0 0 0 0 0").starts_with("refused 2 reason=motion_off ")
    tune("console", 3, "motion=on")
    wait(pause)

    first = send("sim", "cue 2 0 0 -2 0 0 0")
    expect first.starts_with("ok 2 ") and field(first, "pose") == zeros
    expect field(first, "error") == "0.000000,0.000000,-2.000000,0.000000,0.000000,0.000000"
  })
}

test "turning the motion off and on within one tick leaves the running cue as it was" {
  is_switched = each(true, false)
  with_server(() => {
    _ = send("sim", "detach 1")
    start = tick_of(send("sim", "cue 2 0 0 -1 0 0 0"))
    if is_switched {
      tune("console", 1, "motion=off")
      expect tick_of(send("console", "tune 2 motion=on")) == start
    }

    var later = send("console", "status")
    while tick_of(later) < start + 10 { later = send("console", "status") }
    expect field(later, "state") == "cueing" and numbers(later, "pose")[2] == -0.005272
  })
}
