const push = Axes { surge: 2.0 }

fn Platform.wait(edit self, ticks: Int) {
  for _ in 0..ticks { @tick() }
}

fn Platform.stream(edit self, request: Axes, ticks: Int) {
  for _ in 0..ticks {
    expect @obey(:cue(request)) is none
    @tick()
  }
}

fn detached() -> Platform {
  var platform = Platform()
  expect platform.obey(:detach) is none
  platform
}

test "a cue that's refused at the bridge isn't played once the bridge has gone" {
  var platform = Platform()
  expect platform.obey(:cue(push)) == :bridge_attached
  expect platform.obey(:detach) is none
  platform.wait(10)
  expect platform == Platform { state: :parked }
}

test "a cue is held for a quarter of a second, and then the platform settles and parks" {
  var platform = detached()
  platform.stream(push, 1000)
  platform.wait(23)
  expect platform.state is :cueing(_, _)
  platform.tick()
  expect platform.state is :settling and platform.motion.rig.pose.pitch > 0.2

  platform.wait(1500)
  expect platform == Platform { state: :parked }
}

test "the bridge can't attach until the platform is back at rest" {
  var platform = detached()
  _ = platform.obey(:cue(push))
  while platform.state is not :parked {
    expect platform.obey(:attach) == :still_moving
    platform.tick()
  }

  expect platform.obey(:attach) is none
  expect platform == Platform()
}

test "the bridge can attach during a stream of zeros, whose next cue is refused" {
  var platform = detached()
  platform.stream(push, 20)
  platform.stream(Axes {}, 100)
  expect platform.obey(:attach) == :still_moving
  platform.stream(Axes {}, 2000)
  expect platform.obey(:attach) is none
  expect platform.obey(:cue(Axes {})) == :bridge_attached
}

test "detaching again doesn't interrupt a flight" {
  var platform = detached()
  platform.stream(push, 20)
  before = copy platform
  expect platform.obey(:detach) is none
  expect platform == before
}
