// Every reply says how much of its cue the pilot didn't feel.
import random
import tasks
import server/scenarios { udp_connect_to, wait }
import ../axes { Axes }
import ../instruments
import ../main { with_server }
import ../replies { axes_in, field, numbers, tick_of }
import ../settings { Switch }
import ./client { cue_request, send, send_burst, stream, zeros }

with scenarios

test "a cue's reply says what came of that cue" {
  with_server(() => {
    _ = send("sim", "detach 1")

    // The legs have room for only part of this, and the rest is the error.
    reply = send("sim", "cue 2 0 0 -20 0 0 0")
    scale = field(reply, "scale").to_float() else panic("no scale")
    expect reply.starts_with("ok 2 tick=") and field(reply, "state") == "cueing" and scale < 1.0
    height = (20.0 * scale * 0.01 * 0.01).to_fixed(6)
    expect field(reply, "pose") == "0.000000,0.000000,-{height},0.000000,0.000000,0.000000"
    error = field(reply, "error").split(',').list()[2].to_float() else panic("no error")
    expect error.is_near(-20.0 * (1.0 - scale), 1e-4)
  })
}

test "a cue that's replaced before its tick is told that the pilot didn't feel it" {
  with_server(() => {
    _ = send("sim", "detach 1")
    replies = send_burst(["cue 2 0 0 -5 0 0 0", "cue 3 0 0 0 0 0 0"])
    expect replies[0].starts_with("ok 2 ") and field(replies[0], "pose") == zeros
    expect numbers(replies[0], "error") == [0.0, 0.0, -5.0, 0.0, 0.0, 0.0]
    expect replies[1].starts_with("ok 3 ") and field(replies[1], "error") == zeros
  })
}

test "a cue that's switched off before its tick is told that the pilot didn't feel it" {
  with_server(() => {
    _ = send("sim", "detach 1")
    replies = send_burst(["cue 2 0 0 -5 0 0 0", "tune 3 motion=off"])
    reply =
      replies.first_where(reply => reply.starts_with("ok 2 ")) else panic("no reply to the cue")
    expect field(reply, "state") == "parked" and field(reply, "pose") == zeros
    expect numbers(reply, "error") == [0.0, 0.0, -5.0, 0.0, 0.0, 0.0]
  })
}

test "however many cues share a tick, each one's error is that cue less what the pilot felt" {
  (count, size) = (each(1, 2, 3, 8), each(0.5, 5.0, 500.0))
  var rng = random.new(count)
  cues = List.filled_by(count, _ => Axes.from(_ => size * (rng.float() * 2.0 - 1.0)))
  requests = List.filled_by(count, at => cue_request(at + 2, cues[at]))

  with_server(() => {
    _ = send("sim", "detach 1")
    for at, reply in send_burst(requests) {
      expect reply.starts_with("ok {at + 2} ")

      // The deck starts from rest. Its pose is rounded to a micrometer, which is 0.005 m/s².
      felt = instruments.felt(Axes {}, Axes {}, axes_in(reply, "pose"))
      expect axes_in(reply, "error").is_near(cues[at] - felt, 0.006)
    }
  })
}

test "a cue that's refused as busy gets its own error, and leaves the stream's alone" {
  with_server(() => {
    udp_connect_to("other", 8090)
    _ = send("sim", "detach 1")
    _ = stream(800, _ => Axes { surge: 2.0 })
    leaning = Axes { heave: -0.21 }  // A tilt takes a little weight off the seat.
    expect axes_in(send("sim", "cue 802 2 0 0 0 0 0"), "error").is_near(leaning, 0.02)

    busy = send("other", "cue 1 0 1 0 0 0 0")
    expect busy.starts_with("refused 1 reason=busy ")
    expect axes_in(busy, "error").is_near(Axes { surge: -2.0, sway: 1.0, heave: -0.21 }, 0.02)
    expect axes_in(send("sim", "cue 803 2 0 0 0 0 0"), "error").is_near(leaning, 0.02)

    moving = send("other", "attach 2")
    expect moving.starts_with("refused 2 reason=still_moving ")
    expect axes_in(moving, "error").is_near(leaning, 0.02)
  })
}

test "a settling platform reports the tilt that the pilot still feels" {
  with_server(() => {
    _ = send("sim", "detach 1")
    _ = stream(298, _ => Axes { surge: 2.0 })
    wait(1s)

    reply = send("sim", "status")
    (pitch, error) = (numbers(reply, "pose")[4], numbers(reply, "error")[0])
    expect field(reply, "state") == "settling" and pitch > 0.05
    expect error.is_near(-9.80665 * pitch.sin(), 0.11)  // The rest is the creep home.
  })
}

type Sender = ann | bob | cy
type Packet = cue([i8; 6]) | attach | detach | status | tune(gain: u8, lean: u8) | switch(Switch)

// A sender sends some packets, each once the last is answered, and then all are silent for a while.
data Turn { sender: Sender, packets: Packets, silent_ticks: Pause = 0 }
type Packets = List<Packet> where it.size <= 6
type Pause = Int where 0 <= it <= 32
type Turns = List<Turn> where it.size <= 8

data Exchange { cue: Axes? = none, switch: Switch? = none, reply: Text }

fn Exchange.tick(self) -> Int { tick_of(@reply) }

fn exchange(sender: Sender, number: Int, packet: Packet) -> Exchange {
  match packet {
    :cue(values) => {
      cue = Axes.from(axis => F64(values[Int(axis)]) / 8.0)
      Exchange { cue, reply: send(sender.name, cue_request(number, cue)) }
    }
    :attach => Exchange { reply: send(sender.name, "attach {number}") }
    :detach => Exchange { reply: send(sender.name, "detach {number}") }
    :status => Exchange { reply: send(sender.name, "status") }
    :tune(gain, lean) => {
      gains = List.filled(6, "{F64(gain) / 128.0}").join(",")
      Exchange { reply: send(sender.name, "tune {number} gain={gains} lean={lean % 16}") }
    }
    :switch(to) => Exchange {
      switch: to,
      reply: send(sender.name, "tune {number} motion={to.name}"),
    }
  }
}

fn take_turns(turns: [Turn]) -> List<Exchange> {
  for sender in Sender.all { udp_connect_to(sender.name, 8090) }
  wait(30ms)  // The watcher needs a start, since it takes three poses to read the instruments.
  var sent = List<Exchange>()
  for turn in turns {
    for packet in turn.packets { sent.push(exchange(turn.sender, sent.size + 1, packet)) }
    wait(10ms * turn.silent_ticks)
  }

  sent
}

// Asks for the status at least once in every tick, for longer than the turns can take.
fn watch(turns: [Turn]) -> List<Text> {
  ticks = 10 + turns.sum(turn => 2 * turn.packets.size + turn.silent_ticks + 1)
  var watched: List<Text> = [send("sim", "status")]
  while tick_of(watched[watched.size - 1]) < tick_of(watched[0]) + ticks {
    wait(4ms)
    watched.push(send("sim", "status"))
  }

  watched
}

// A reply's error is its own cue, or if it has none the cue that's playing, less what the
// instruments read from the watcher's poses. Returns the reasons that cues were refused for.
fn check_every_error(turns: [Turn]) -> Set<Text> {
  (sent, watched) = tasks.all(() => take_turns(turns), () => watch(turns))
  reports = Map.of(watched, seen => (tick_of(seen), seen))
  var playing = Map<Int, Axes>(), reasons = Set<Text>()
  switches = sent.filter(one => one.switch is not none)
  for one in sent {
    cue = one.cue else continue
    if one.reply.starts_with("ok ") {
      for tick in one.tick()..one.tick() + 25 {
        if switches.last_where(tuned => tuned.tick() < tick)?.switch == :off { break }
        playing[tick] = cue
      }
    } else {
      reasons.add(field(one.reply, "reason"))
    }
  }

  statuses = watched.filter(seen => tick_of(seen) >= tick_of(watched[0]) + 2)
  for one in sent + statuses.map(reply => Exchange { reply }) {
    recent = [2, 1, 0].map(ago => reports.get(one.tick() - ago) else panic("a tick was missed"))
    expect field(one.reply, "scale") == field(recent[2], "scale")

    // Poses are rounded to a micrometer, which can be 0.02 m/s² along each of three axes.
    poses = recent.map(report => axes_in(report, "pose"))
    felt = instruments.felt(poses[0], poses[1], poses[2])
    asked = one.cue else playing.get(one.tick()) else Axes {}
    expect axes_in(one.reply, "error").is_near(asked - felt, 0.04)
  }

  reasons
}

test "every reply has its own error, at the bridge, in another's flight and on taking over" {
  (tumble, dive) = (Packet.cue([24, -16, 8, 4, -6, 5]), Packet.cue([-127, 90, -100, -60, 80, 127]))
  turns = [
    Turn { sender: :ann, packets: [tumble, :attach, :detach, dive, dive] },
    Turn { sender: :bob, packets: [tumble, :status, :attach, :detach, dive], silent_ticks: 30 },
    Turn { sender: :bob, packets: [:attach, tumble], silent_ticks: 3 },
    Turn { sender: :ann, packets: [dive, :status], silent_ticks: 30 },
  ]
  with_server(() => {
    expect check_every_error(turns) == Set.of(["bridge_attached", "busy"])
  })
}

test "every reply has its own error, as the motion is switched off and on in a flight" {
  (tumble, off, on) = (Packet.cue([24, -16, 8, 4, -6, 5]), Packet.switch(:off), Packet.switch(:on))
  turns = [
    Turn { sender: :ann, packets: [:detach, tumble, tumble, off, on], silent_ticks: 3 },
    Turn { sender: :bob, packets: [off, tumble, :status], silent_ticks: 3 },
    Turn { sender: :ann, packets: [tumble, :attach, on], silent_ticks: 3 },
    Turn { sender: :ann, packets: [tumble, tumble], silent_ticks: 30 },
  ]
  with_server(() => { expect check_every_error(turns) == Set.of(["motion_off"]) })
}

test "every reply has its own error, whoever sends what" (is_detached: Bool, turns: Turns) {
  opening = Turn { sender: :ann, packets: [if is_detached { :detach } else { :status }] }
  with_server(() => { _ = check_every_error([opening] + turns) })
}
