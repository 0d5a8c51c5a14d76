import random
import ./axes { Axes }
import ./settings { Settings, Switch, Tuning }

const ann = Endpoint { address: :v4(1), port: 5000 }
const bob = Endpoint { address: :v4(1), port: 5001 }
const push: Command = :cue(Axes { surge: 1.0 })

// For a packet that arrives just as a tick begins.
fn Station.receive_on_tick(
  edit self,
  sender: Endpoint,
  number: Sequence,
  command: Command,
) -> Verdict {
  @receive(sender, number, command, arrival: 0.0)
}

test "a late copy of `detach` doesn't take the bridge away from those who are boarding" {
  var station = Station()
  expect station.receive_on_tick(ann, 1, :detach) == :accepted
  expect station.receive_on_tick(bob, 1, :attach) == :accepted
  expect station.receive_on_tick(ann, 1, :detach) == :ignored
  expect station.platform.state is :boarding
}

test "a copy of a refused cue isn't played later" {
  var station = Station()
  expect station.receive_on_tick(ann, 1, push) == :refused(:unsafe(:bridge_attached))
  expect station.receive_on_tick(bob, 1, :detach) == :accepted
  expect station.receive_on_tick(ann, 1, push) == :ignored
}

test "a second stream is refused until the first falls silent, whose duplicates don't prolong it" {
  var station = Station()
  _ = station.receive_on_tick(ann, 1, :detach)
  expect station.receive_on_tick(ann, 2, push) == :accepted
  for sequence in 1..=25 {
    expect station.receive_on_tick(bob, sequence, push) == :refused(:busy)
    expect station.receive_on_tick(ann, 2, push) == :ignored
    station.tick()
  }

  expect station.receive_on_tick(bob, 26, push) == :accepted
  expect station.receive_on_tick(ann, 3, push) == :refused(:busy)
}

test "another sender's `detach` or `attach` doesn't take over a flight" {
  var station = Station()
  _ = station.receive_on_tick(ann, 1, :detach)
  expect station.receive_on_tick(ann, 2, push) == :accepted
  station.tick()

  _ = station.receive_on_tick(bob, 1, each(Command.detach, :attach))
  expect station.receive_on_tick(bob, 2, push) == :refused(:busy)
  expect station.receive_on_tick(ann, 3, push) == :accepted
}

test "a tune from another sender changes only what it names, and doesn't take over a flight" {
  var station = Station()
  expect station.receive_on_tick(ann, 1, :tune(Tuning { tilt: 4.0, lean: :within(2.0) }))
    == :accepted
  _ = station.receive_on_tick(ann, 2, :detach)
  expect station.receive_on_tick(ann, 3, push) == :accepted
  station.tick()

  expect station.receive_on_tick(bob, 1, :tune(Tuning { lean: :off })) == :accepted
  expect station.platform.settings == Settings { tilt: 4.0 }
  expect station.receive_on_tick(bob, 2, push) == :refused(:busy)
  expect station.receive_on_tick(ann, 4, push) == :accepted
}

test "with the motion off nobody is busy, and once it's on the first to send has the stream" {
  var station = Station()
  _ = station.receive_on_tick(ann, 1, :detach)
  expect station.receive_on_tick(ann, 2, push) == :accepted
  expect station.receive_on_tick(bob, 1, :tune(Tuning { motion: :off })) == :accepted
  expect station.receive_on_tick(bob, 2, push) == :refused(:unsafe(:motion_off))
  expect station.receive_on_tick(ann, 3, push) == :refused(:unsafe(:motion_off))
  station.tick()

  expect station.receive_on_tick(bob, 3, :tune(Tuning { motion: :on })) == :accepted
  expect station.receive_on_tick(ann, 3, push) == :ignored
  expect station.receive_on_tick(bob, 4, push) == :accepted
  expect station.receive_on_tick(ann, 4, push) == :refused(:busy)
}

fn Station.send(edit self, sender: Endpoint, command: Command) -> Verdict {
  @receive_on_tick(sender, @senders.last_sequence(sender) + 1, command)
}

fn Station.switch(edit self, motion: Switch) {
  expect @send(bob, :tune(Tuning { motion })) == :accepted
}

// Ann sends the cue at every tick, or if there's none, is silent.
fn Station.stream(edit self, cue: Axes?, ticks: Int) {
  for _ in 0..ticks {
    if cue is some(request) { _ = @send(ann, :cue(request)) }
    @tick()
  }
}

fn detached() -> Station {
  var station = Station()
  expect station.send(ann, :detach) == :accepted
  station
}

test "under a steady stream, switching the motion off and on only makes the deck creep" (
  seed: Int,
) {
  set_time_limit(120s)
  var station = detached(), rng = random.new(seed)
  size = F64(10).pow(rng.float() * 5.0 - 1.0)
  cue = Axes.from(_ => size * (rng.float() * 2.0 - 1.0))
  _ = station.send(bob, :tune(Tuning { fade: Axes.from(_ => 0.05) }))

  // The stream may begin with the motion off, and may be as slow as a stream can be.
  station.switch(Switch.all[rng.below(2)])
  station.stream(cue, 200)
  period = [1, 2, 10, 25][rng.below(4)]
  for _ in 0..12 {
    station.switch(Switch.all[rng.below(2)])
    for _ in 0..[0, 1, 5, 24, 26, 300][rng.below(6)] {
      before = station.platform.motion.velocity
      station.stream(if station.ticks % period == 0 { cue } else { none }, 1)
      change = (station.platform.motion.velocity - before) / 0.01
      expect change.linear().length() < 0.17 and change.angular().max_abs_component() < 0.0701
    }
  }
}

test "a stream that ran through the switch gets its tilt back, and its next change is a jolt" {
  steady = Axes { surge: 1.0 }
  var station = detached()
  station.stream(steady, 200)
  station.switch(:off)
  station.stream(steady, each(1, 100, 2000))
  station.switch(:on)
  station.stream(steady, 1500)
  expect station.platform.delivery.felt.surge.is_near(1.0, 1e-3)

  station.stream(Axes { ..steady, sway: 1.0 }, 1)
  expect station.platform.delivery.felt.sway.is_near(1.0, 1e-3)
}

test "a stream's changes are jolts again over the second after the switch" {
  (ticks, jolt) = each((1, -0.02), (50, -1.0), (100, -2.0))
  var station = detached()
  station.switch(:off)
  station.stream(Axes { heave: -1.0 }, 100)
  station.switch(:on)
  for _ in 0..ticks {
    station.stream(Axes { heave: -1.0 }, 1)
    expect station.platform.delivery.felt == Axes {}
  }

  station.stream(Axes { heave: -3.0 }, 1)
  expect station.platform.delivery.felt.is_near(Axes { heave: jolt }, 1e-9)
}

test "a stream that begins after the motion is back on begins with its jolt" {
  cue = Axes { surge: 2.0 }
  (refused, silent_ticks) = each((0, 0), (0, 25), (100, 25))
  var station = detached()
  station.switch(:off)
  station.stream(cue, refused)
  station.stream(none, silent_ticks)
  station.switch(:on)
  station.stream(cue, 1)
  expect station.platform.delivery.felt.is_near(cue, 1e-9)
}

test "a stream that's refused at the bridge with the motion off gives no jolt either" {
  var station = Station()
  station.switch(:off)
  station.stream(Axes { surge: 2.0 }, 100)
  _ = station.send(bob, :detach)
  station.switch(:on)
  station.stream(Axes { surge: 2.0 }, 1)
  expect station.platform.state is :cueing(_, _) and station.platform.delivery.felt.surge == 0.0
}

test "what the refused cues asked for makes no difference to the flight that follows" {
  next = each(none, some(Axes {}), some(Axes { surge: 1.0, heave: -1.0 }))
  platforms = [Axes {}, Axes.from(_ => 5.0), Axes.from(_ => -5.0)].map(refused => {
    var station = detached()
    station.switch(:off)
    station.stream(refused, 100)
    station.switch(:on)
    station.stream(next, 100)
    station.platform
  })

  expect platforms.all(flown => flown == platforms[0])
}

test "tuning the motion to the value that it has changes nothing" {
  (motion, cue) = (each(Switch.all), Axes { surge: 2.0, roll: 0.1 })
  var plain = detached()
  plain.stream(cue, 5)
  plain.switch(motion)
  var retuned = copy plain
  for _ in 0..50 {
    retuned.switch(motion)
    plain.stream(cue, 1)
    retuned.stream(cue, 1)
    expect retuned.platform == plain.platform
  }
}

test "a crowd of senders can't make the station forget one that spoke within two minutes" {
  var station = Station()
  for _ in 0..20_000 { station.tick() }
  for number in 0..10_000 {
    expect station.receive_on_tick(Endpoint { ..ann, port: u16(number) }, 1, :attach) == :accepted
  }

  newcomer = Endpoint { ..ann, port: 10_000 }
  for _ in 0..11_999 { station.tick() }
  expect station.receive_on_tick(newcomer, 1, :detach) == :refused(:too_many_senders)
  expect station.receive_on_tick(newcomer, 1, :tune(Tuning { tilt: 4.0 }))
    == :refused(:too_many_senders)
  expect station.receive_on_tick(ann, 1, :detach) == :ignored
  expect station.platform.state is :boarding and station.platform.settings == Settings {}

  // That refusal didn't use up its number.
  station.tick()
  expect station.receive_on_tick(newcomer, 1, :detach) == :accepted
}

type Number = Int where 1 <= it <= 8
type Action = attach | detach | cue(surge: i8, yaw: i8) | tune(tilt: u8) | switch(Switch) | wait(u8)

fn Station.play(edit self, sender: Endpoint, number: Number, action: Action) {
  match action {
    :attach => _ = @receive_on_tick(sender, number, :attach)
    :detach => _ = @receive_on_tick(sender, number, :detach)
    :cue(surge, yaw) =>
      _ = @receive_on_tick(sender, number, :cue(Axes { surge: F64(surge), yaw: F64(yaw) }))
    :tune(tilt) => _ = @receive_on_tick(sender, number, :tune(Tuning { tilt: F64(tilt % 16) }))
    :switch(motion) => _ = @receive_on_tick(sender, number, :tune(Tuning { motion }))
    :wait(ticks) => for _ in 0..ticks % 32 { @tick() }
  }
}

test "replaying every earlier packet changes nothing" (steps: List<(Bool, Number, Action)>) {
  var plain = Station(), echoing = Station()
  for at, (is_ann, number, action) in steps {
    plain.play(if is_ann { ann } else { bob }, number, action)
    echoing.play(if is_ann { ann } else { bob }, number, action)
    for (was_ann, old_number, old_action) in steps[..at + 1] {
      if old_action is :wait(_) { continue }
      echoing.play(if was_ann { ann } else { bob }, old_number, old_action)
    }
  }

  expect echoing.platform == plain.platform
}
