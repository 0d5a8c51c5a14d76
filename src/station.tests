import ./axes { Axes }
import ./settings { Settings, Tuning }

const ann = Endpoint { address: :v4(1), port: 5000 }
const bob = Endpoint { address: :v4(1), port: 5001 }
const push: Command = :cue(Axes { surge: 1.0 })

test "a late copy of `detach` doesn't take the bridge away from those who are boarding" {
  var station = Station()
  expect station.receive(ann, 1, :detach) == :accepted
  expect station.receive(bob, 1, :attach) == :accepted
  expect station.receive(ann, 1, :detach) == :ignored
  expect station.platform.state is :boarding
}

test "a copy of a refused cue isn't played later" {
  var station = Station()
  expect station.receive(ann, 1, push) == :refused(:unsafe(:bridge_attached))
  expect station.receive(bob, 1, :detach) == :accepted
  expect station.receive(ann, 1, push) == :ignored
}

test "a second stream is refused until the first falls silent, whose duplicates don't prolong it" {
  var station = Station()
  _ = station.receive(ann, 1, :detach)
  expect station.receive(ann, 2, push) == :accepted
  for sequence in 1..=25 {
    expect station.receive(bob, sequence, push) == :refused(:busy)
    expect station.receive(ann, 2, push) == :ignored
    station.tick()
  }

  expect station.receive(bob, 26, push) == :accepted
  expect station.receive(ann, 3, push) == :refused(:busy)
}

test "another sender's `detach` or `attach` doesn't take over a flight" {
  var station = Station()
  _ = station.receive(ann, 1, :detach)
  expect station.receive(ann, 2, push) == :accepted
  station.tick()

  _ = station.receive(bob, 1, each(Command.detach, :attach))
  expect station.receive(bob, 2, push) == :refused(:busy)
  expect station.receive(ann, 3, push) == :accepted
}

test "a tune from another sender changes only what it names, and doesn't take over a flight" {
  var station = Station()
  expect station.receive(ann, 1, :tune(Tuning { tilt: 4.0, lean: :within(2.0) })) == :accepted
  _ = station.receive(ann, 2, :detach)
  expect station.receive(ann, 3, push) == :accepted
  station.tick()

  expect station.receive(bob, 1, :tune(Tuning { lean: :off })) == :accepted
  expect station.platform.settings == Settings { tilt: 4.0 }
  expect station.receive(bob, 2, push) == :refused(:busy)
  expect station.receive(ann, 4, push) == :accepted
}

test "with the motion off nobody is busy, and once it's on the first to send has the stream" {
  var station = Station()
  _ = station.receive(ann, 1, :detach)
  expect station.receive(ann, 2, push) == :accepted
  expect station.receive(bob, 1, :tune(Tuning { motion: :off })) == :accepted
  expect station.receive(bob, 2, push) == :refused(:unsafe(:motion_off))
  expect station.receive(ann, 3, push) == :refused(:unsafe(:motion_off))
  station.tick()

  expect station.receive(bob, 3, :tune(Tuning { motion: :on })) == :accepted
  expect station.receive(ann, 3, push) == :ignored
  expect station.receive(bob, 4, push) == :accepted
  expect station.receive(ann, 4, push) == :refused(:busy)
}

test "a crowd of senders can't make the station forget one that spoke within two minutes" {
  var station = Station()
  for _ in 0..20_000 { station.tick() }
  for number in 0..10_000 {
    expect station.receive(Endpoint { ..ann, port: u16(number) }, 1, :attach) == :accepted
  }

  newcomer = Endpoint { ..ann, port: 10_000 }
  for _ in 0..11_999 { station.tick() }
  expect station.receive(newcomer, 1, :detach) == :refused(:too_many_senders)
  expect station.receive(newcomer, 1, :tune(Tuning { tilt: 4.0 })) == :refused(:too_many_senders)
  expect station.receive(ann, 1, :detach) == :ignored
  expect station.platform.state is :boarding and station.platform.settings == Settings {}

  // That refusal didn't use up its number.
  station.tick()
  expect station.receive(newcomer, 1, :detach) == :accepted
}

type Number = Int where 1 <= it <= 8
type Action = attach | detach | cue(surge: i8, yaw: i8) | tune(tilt: u8) | wait(u8)

fn Station.play(edit self, sender: Endpoint, number: Number, action: Action) {
  match action {
    :attach => _ = @receive(sender, number, :attach)
    :detach => _ = @receive(sender, number, :detach)
    :cue(surge, yaw) =>
      _ = @receive(sender, number, :cue(Axes { surge: F64(surge), yaw: F64(yaw) }))
    :tune(tilt) => _ = @receive(sender, number, :tune(Tuning { tilt: F64(tilt % 16) }))
    :wait(ticks) => for _ in 0..ticks % 32 { @tick() }
  }
}

test "replaying every earlier packet changes nothing" (steps: List<(Bool, Number, Action)>) {
  var plain = Station(), echoing = Station()
  for at, (is_ann, number, action) in steps {
    plain.play(if is_ann { ann } else { bob }, number, action)
    echoing.play(if is_ann { ann } else { bob }, number, action)
    for (was_ann, old_number, old_action) in steps[..at + 1] {
      if old_action is :wait(_) { continue }
      echoing.play(if was_ann { ann } else { bob }, old_number, old_action)
    }
  }

  expect echoing.platform == plain.platform
}
