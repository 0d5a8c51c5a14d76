import ./axes { Axis }
import ./helpers { only }

const push = Axes { surge: 2.0 }

// For a command that arrives just as a tick begins.
fn Platform.obey_on_tick(edit self, command: Command) -> Refusal? { @obey(command, arrival: 0.0) }

fn Platform.wait(edit self, ticks: Int) {
  for _ in 0..ticks { @tick() }
}

fn Platform.stream(edit self, request: Axes, ticks: Int) {
  for _ in 0..ticks {
    expect @obey_on_tick(:cue(request)) is none
    @tick()
  }
}

fn detached() -> Platform {
  var platform = Platform()
  expect platform.obey_on_tick(:detach) is none
  platform
}

test "a cue that's refused at the bridge isn't played once the bridge has gone" {
  var platform = Platform()
  expect platform.obey_on_tick(:cue(push)) == :bridge_attached
  expect platform.obey_on_tick(:detach) is none
  platform.wait(10)
  expect platform == Platform { state: :parked }
}

test "a cue is held for a quarter of a second, and then the platform settles and parks" {
  var platform = detached()
  platform.stream(push, 1000)
  platform.wait(23)
  expect platform.state is :cueing(_, _)
  platform.tick()
  expect platform.state is :settling and platform.motion.rig.pose.pitch > 0.2

  platform.wait(1500)
  expect platform == Platform { state: :parked }
}

test "a cue's jolt is given until 20 ms after the next was due, and goes on when that comes" {
  // The deck is soon so fast that creeping brakes it at a steady 0.095 m/s².
  (period, pull) = (each(1, 2, 10), Axes { heave: -1.0 })
  var platform = detached()
  for cue in [Axes {}, Axes {}, pull] {
    platform.stream(cue, 1)
    platform.wait(period - 1)
  }

  var prompt = copy platform
  prompt.stream(pull, 2)
  platform.wait(2)
  expect platform.motion == prompt.motion

  for _ in 0..10 {
    platform.tick()
    expect platform.state is :cueing(_, _) and platform.delivery.error().is_near(pull, 0.1)
  }

  prompt.stream(pull, 1)
  platform.stream(pull, 1)
  expect platform.delivery.felt.is_near(prompt.delivery.felt, 1e-9)
}

fn Platform.send_heave(edit self, heave: F64, arrival: Arrival) {
  expect @obey(:cue(Axes { heave }), arrival) is none
}

test "in a stream that's in step, a cue counts for its whole tick, however late in it" {
  period = each(1, 2, 10)
  var platform = detached()
  for _ in 0..each(0, 1, 5) {
    platform.send_heave(0.0, 0.3)
    platform.wait(period)
  }

  platform.send_heave(-1.0, 0.9)
  platform.tick()
  expect platform.delivery.felt.is_near(Axes { heave: -1.0 }, 1e-9)
}

test "for a second after a stream was out of step, a cue counts from when it came" {
  (ticks, felt) = each((98, -0.25), (99, -1.0))
  var platform = detached()
  platform.stream(Axes {}, 5)
  platform.tick()
  platform.stream(Axes {}, 2 + ticks)
  platform.send_heave(-1.0, 0.75)
  platform.tick()
  expect platform.delivery.felt.is_near(Axes { heave: felt }, 1e-9)
  expect platform.delivery.error().is_near(Axes { heave: -1.0 - felt }, 1e-9)
}

test "cues that share a tick each count for the time that they ran" {
  var platform = detached()
  platform.stream(Axes {}, 5)
  platform.send_heave(-4.0, 0.25)
  platform.send_heave(1.0, 0.5)
  platform.tick()
  expect platform.delivery.felt.is_near(Axes { heave: -0.5 }, 1e-9)
  expect platform.delivery.error().is_near(Axes { heave: 1.5 }, 1e-9)
}

test "a bump that ends partway through a tick has no rebound" {
  var platform = detached()
  platform.stream(Axes {}, 5)
  platform.tick()
  platform.stream(Axes { heave: -5.0 }, 10)
  platform.send_heave(0.0, F64(each(0..10)) / 10.0)
  platform.tick()
  expect platform.delivery.felt.heave < 0.17
}

test "an overdue cue keeps its tilt" {
  var platform = detached()
  platform.stream(push, 1500)
  platform.wait(23)
  expect platform.delivery.error().surge.abs() < 0.01
}

test "a lone cue is given whole, even after a fast stream, or if it's sent twice in its tick" {
  var platform = detached(), steady = detached()
  platform.stream(Axes {}, each(0, 10))
  platform.wait(25)
  for _ in 0..each(1, 2) { expect platform.obey_on_tick(:cue(push)) is none }
  platform.wait(25)
  steady.stream(push, 25)
  expect platform.motion == steady.motion
}

test "the bridge can't attach until the platform is back at rest" {
  var platform = detached()
  _ = platform.obey_on_tick(:cue(push))
  while platform.state is not :parked {
    expect platform.obey_on_tick(:attach) == :still_moving
    platform.tick()
  }

  expect platform.obey_on_tick(:attach) is none
  expect platform == Platform()
}

// Jolts the deck off center, and searches for the cue that has it back there one tick later.
fn passing_through_center(axis: Axis, size: F64) -> Platform {
  var away = detached(), back = detached()
  away.stream(only(axis, size), 1)

  var too_weak = 0.0, too_strong = -4.0 * size
  for _ in 0..40 {
    middle = (too_weak + too_strong) / 2.0
    back = away
    back.stream(only(axis, middle), 1)
    if back.motion.rig.pose.along(axis) * size > 0.0 {
      too_weak = middle
    } else {
      too_strong = middle
    }
  }

  back
}

test "the bridge can't attach to a deck that's passing through center" {
  var platform = passing_through_center(each(Axis.heave, :roll, :pitch, :yaw), each(0.01, -0.5))
  expect platform.motion.rig.legs == centered_legs
  expect platform.motion.rig.pose.is_near(Axes {}, 1e-9)

  expect platform.obey_on_tick(:cue(Axes {})) is none
  expect platform.obey_on_tick(:attach) == :still_moving
}

test "the bridge can attach during a stream of zeros, whose next cue is refused" {
  var platform = detached()
  platform.stream(push, 20)
  platform.stream(Axes {}, 100)
  expect platform.obey_on_tick(:attach) == :still_moving
  platform.stream(Axes {}, 2000)
  expect platform.obey_on_tick(:attach) is none
  expect platform.obey_on_tick(:cue(Axes {})) == :bridge_attached
}

test "detaching again doesn't interrupt a flight" {
  var platform = detached()
  platform.stream(push, 20)
  before = copy platform
  expect platform.obey_on_tick(:detach) is none
  expect platform == before
}

test "a cue keeps the bridge off, even if the gains leave nothing of it" {
  var platform = detached()
  expect platform.obey_on_tick(:tune(Tuning { gain: Axes {} })) is none
  platform.stream(push, 20)
  expect platform.motion.is_at_rest() and platform.delivery.error() == push
  expect platform.obey_on_tick(:attach) == :still_moving
}

test "with the motion off, the deck comes home just as in silence, whatever is streamed" {
  var platform = detached()
  platform.stream(Axes { surge: 2.0, sway: -1.0, heave: 1.0, yaw: 0.3 }, each(1, 20, 600))
  expect platform.obey_on_tick(:tune(Tuning { motion: :off })) is none
  var silent = Platform { ..platform, state: :settling, settings: Settings {} }
  for _ in 0..2000 {
    expect platform.obey_on_tick(:cue(push)) == :motion_off
    platform.tick()
    silent.tick()
    expect platform == Platform { ..silent, settings: Settings { motion: :off } }
  }

  expect platform.state is :parked
}

test "the motion stays off through the bridge and other tunes" {
  var platform = detached()
  for command in [
    Command.tune(Tuning { motion: :off }),
    :attach,
    :tune(Tuning { tilt: 4.0 }),
    :detach,
  ] {
    expect platform.obey_on_tick(command) is none
    platform.tick()
  }

  expect platform.obey_on_tick(:cue(push)) == :motion_off
}
