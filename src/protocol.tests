import addr { Endpoint }
import ./instruments
import ./replies { says }

expect parse("status\r\n") == :status
expect parse(" attach  9223372036854775807") == :numbered(Int.max_value(), :attach)

test "a cue gives surge, sway, heave, roll, pitch and yaw in that order" {
  request = Axes { surge: 1.0, sway: -2.5, heave: 0.03, roll: 4.0, pitch: 1e4, yaw: -1e4 }
  expect parse("cue 3 1 -2.5 3e-2 +4 10000 -10000") == :numbered(3, :cue(request))
}

test "a mistake is named" {
  expect parse(each("status 1", "attach", "cue 1 0 0 0", "cue 1 0 0 0 0 0 0 0")) fails :word_count
  expect parse("detach {each("0", "-1", "1.5", "9223372036854775808")}") fails :bad_sequence
  expect parse("cue 1 0 0 0 0 0 {each("nan", "inf", "1e999", "-10000.1")}") fails :bad_acceleration
}

test "a tune gives its settings in any order, and each range includes its ends" {
  gain = Axes { surge: 0.0, sway: 2.0, heave: 0.5, roll: 1.0, pitch: 1.5, yaw: 0.25 }
  fade = Axes { surge: 0.05, sway: 5.0, heave: 1.0, roll: 2.0, pitch: 3.0, yaw: 4.0 }
  expect parse("tune 4 lean=0 fade=0.05,5,1,2,3,4 tilt=15 gain=0,2,.5,1,1.5,25e-2")
    == :numbered(4, :tune(Tuning { gain, fade, tilt: 15.0, lean: :within(0.0) }))
  expect parse("tune 1 tilt=0 lean=15")
    == :numbered(1, :tune(Tuning { tilt: 0.0, lean: :within(15.0) }))
  expect parse("tune 1 lean=off\n") == :numbered(1, :tune(Tuning { lean: :off }))
  expect parse("tune 1 motion=off") == :numbered(1, :tune(Tuning { motion: :off }))
  expect parse("tune 1 motion=on tilt=4") == :numbered(1, :tune(Tuning { tilt: 4.0, motion: :on }))
}

// Returns the settings that the reply to this request names.
fn blamed(request: Str) -> List<Str> {
  _ = parse(request) catch mistake {
    return ["gain", "fade", "tilt", "lean", "motion"].filter(
      name => invalid(mistake).contains(name)
    )
  }

  panic("the request is valid")
}

test "a bad value is blamed on its own setting, wherever it is in the tune" {
  (name, values) = each(
    (
      "gain",
      "1,1 1,1,1,1,1,1,1 1,1,1,1,1,1, 1,1,,1,1,1 1,1,1,1,1,2.001 -0.001,1,1,1,1,1 1,nan,1,1,1,1",
    ),
    ("fade", "1 0,1,1,1,1,1 1,1,0.049,1,1,1 1,1,1,5.001,1,1 1,1,1,1,inf,1 off"),
    ("tilt", "15.001 -0.001 nan 1e999 off 1,2 =3"),
    ("lean", "15.1 -0.001 nan OFF on"),
    ("motion", "1 0 ON Off true on,off o"),
  )
  good = if name == "tilt" { "lean=3" } else { "tilt=3" }
  for bad in values.words().map(value => "{name}={value}") + ["{name}=", "{name}"] {
    expect blamed("tune 1 {bad} {good}") == [name] and blamed("tune 1 {good} {bad}") == [name]
  }
}

test "a setting that's given twice is at fault, even with the same value" {
  setting = each("gain=1,1,1,1,1,1", "fade=1,1,1,1,1,1", "tilt=3", "lean=off", "motion=on")
  expect blamed("tune 1 {setting} {setting}") == [setting.cut('=').0]
}

test "a tune needs a number, and one or more settings that are known" {
  expect parse(each("tune", "tune 1", "tune tilt=3", "settings 1")) fails :word_count
  expect parse("tune {each("0", "lean=1")} tilt=3") fails :bad_sequence
  expect parse("tune 1 tilt=3 {each("speed=1", "TILT=3", "=3", "3")}") fails :unknown_setting
}

test "the settings can be sent back in a tune, which sets them all" (
  shares: [u8; 14],
  is_off: Bool,
  motion: Switch,
) {
  share = shares.map(byte => F64(byte) / 255.0)
  settings = Settings {
    gain: Axes.from(axis => 2.0 * share[Int(axis)]),
    fade: Axes.from(axis => 0.05 + 4.95 * share[6 + Int(axis)]),
    tilt: 15.0 * share[12],
    lean: if is_off { :off } else { :within(15.0 * share[13]) },
    motion,
  }

  some(:numbered(1, :tune(tuning))) = parse("tune 1 {describe(settings)}") else panic("no tune")
  tuned = Settings { lean: :within(1.0) }.tuned(tuning)
  expect describe(tuned) == describe(settings)
  expect tuned.gain.is_near(settings.gain, 0.51e-6) and tuned.fade.is_near(settings.fade, 0.51e-6)
}

test "no setting's value makes the parser panic" (bytes: List<u8>) {
  _ = parse(concat([
    "tune 1 {each("", "gain=", "fade=1,1,1,1,1,", "lean=", "motion=")}",
    bytes,
  ])) catch _ {
    return
  }
}

test "no datagram makes the parser panic" (verb: Bool, bytes: List<u8>) {
  _ = parse(concat([if verb { "cue 1 0 0 0 0 0 " } else { "" }, bytes])) catch _ { return }
}

test "a refusal gives its own reason" {
  (refusal, word) = each(
    (Refusal.unsafe(:bridge_attached), "bridge_attached"),
    (Refusal.unsafe(:motion_off), "motion_off"),
    (Refusal.unsafe(:still_moving), "still_moving"),
    (Refusal.busy, "busy"),
    (Refusal.too_many_senders, "too_many_senders"),
  )
  expect refused(7, :attach, refusal, Station()).starts_with("refused 7 reason={word} tick=0 ")
}

test "a cue that's refused in someone else's flight gets its own error, for any reason" {
  refusal = each(Refusal.busy, :too_many_senders)
  streamer = Endpoint { address: :v4(1), port: 5000 }
  var station = Station()
  _ = station.receive(streamer, 1, :detach, arrival: 0.0)
  _ = station.receive(streamer, 2, :cue(Axes { heave: -20.0 }), arrival: 0.0)
  station.tick()

  cue = Axes { sway: 1.0, yaw: -0.5 }
  reply = refused(1, :cue(cue), refusal, station)
  error = cue - instruments.felt(Axes {}, Axes {}, station.platform.motion.rig.pose)
  expect says(reply, "error", error.array(), 2e-6)
  scale = station.platform.delivery.scale
  expect scale < 1.0 and says(reply, "scale", [scale], 0.51e-6)
}

// A cue that's sent at every tick, or else silence.
data Phase { cue: [i8; 6]?, ticks: u8 }
type Phases = List<Phase> where it.size <= 6

// Checks the reply at each tick against the instruments, and returns the state at the end.
fn fly_checking_replies(phases: [Phase]) -> State {
  sender = Endpoint { address: :v4(1), port: 5000 }
  var station = Station(), earlier = Axes {}, middle = Axes {}
  var asked = Axes {}, asked_until = 0
  _ = station.receive(sender, 1, :detach, arrival: 0.0)
  for phase in phases + [Phase { cue: none, ticks: 255 }] {
    for _ in 0..phase.ticks {
      if phase.cue is some(values) {
        asked = Axes.from(axis => F64(values[Int(axis)]) / 8.0)
        asked_until = station.ticks + 25
        expect station.receive(sender, station.ticks + 2, :cue(asked), arrival: 0.0) == :accepted
      }

      if station.ticks >= asked_until { asked = Axes {} }
      station.tick()

      (reply, pose) = (status(1, station), station.platform.motion.rig.pose)
      expect says(reply, "tick", [F64(station.ticks)], 0.0)
      expect says(reply, "pose", pose.array(), 0.51e-6)
      expect says(reply, "legs", instruments.leg_lengths(pose), 0.51e-6)
      expect says(reply, "scale", [station.platform.delivery.scale], 0.51e-6)

      // Parking takes up the last micrometer or so at once, and reports no error for that.
      if station.platform.state is :parked {
        expect says(reply, "error", Axes {}.array(), 0.0) and pose == Axes {}
        expect instruments.felt(earlier, middle, pose).is_near(Axes {}, 0.02)
        earlier = pose
      } else {
        error = asked - instruments.felt(earlier, middle, pose)
        expect says(reply, "error", error.array(), 2e-6)
        earlier = middle
      }

      middle = pose
    }
  }

  station.platform.state
}

test "every reply is true, from a tumble on all six axes until the deck has parked" {
  tumble = [
    Phase { cue: [24, -16, 8, 4, -6, 5], ticks: 200 },
    Phase { cue: [-127, 90, -100, -60, 80, 127], ticks: 100 },
  ]
  expect fly_checking_replies(tumble + List.filled(9, Phase { cue: none, ticks: 255 })) is :parked
}

test "every reply is true, on any flight" (phases: Phases) { _ = fly_checking_replies(phases) }
