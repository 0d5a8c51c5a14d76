// These tests run the real main on a simulated network and clock. They're about requests and the
// process itself, and those in scenes/ are about errors, tuning, the motion switch and buffets.
import tasks
import server/scenarios { checkpoint, run_command, send_sigterm, udp_connect_to, wait }
import ./replies { axes_in, field, numbers, tick_of }
import ./scenes/client { centered, send, zeros }

with scenarios

// Starts a fresh server, with two clients, "sim" and "console".
pub fn with_server(scenario: fn()) {
  scenarios.run(main, settings: ["--listen", "127.0.0.1:8090"], () => {
    udp_connect_to("sim", 8090)
    udp_connect_to("console", 8090)
    scenario()
  })
}

test "a request with a mistake is told so, and doesn't use up its number" {
  with_server(() => {
    expect send("sim", "cue 1 nan 0 0 0 0 0").starts_with("invalid an acceleration ")
    expect send("sim", "detach 1").starts_with("ok 1 ")
  })
}

test "of several mistakes, the advice is about the first value at fault" {
  with_server(() => {
    bad_tilt = "invalid give tilt once, as a number from 0 to 15\n"
    expect send("sim", "tune 1 lean=16 tilt=16")
      == "invalid give lean once, as a number from 0 to 15 or off\n"
    expect send("sim", "tune 1 tilt=16 lean=16") == bad_tilt
    expect send("sim", "tune 0 tilt=16") == bad_tilt
    expect send("sim", "cue 0 nan 0 0 0 0 0")
      == "invalid an acceleration has to be a number from -10000 to 10000\n"
    expect send("sim", "status").starts_with("ok 0 ")
  })
}

test "a late or duplicate packet gets no reply, and status says where the numbers have got to" {
  with_server(() => {
    expect send("sim", "status").starts_with("ok 0 ")
    _ = send("sim", "detach 7")
    expect send("sim", "detach 7") == "" and send("sim", "cue 6 1 0 0 0 0 0") == ""
    reply = send("sim", "status")
    expect reply.starts_with("ok 7 ") and field(reply, "state") == "parked"
  })
}

test "a datagram that isn't a request gets no reply" {
  with_server(() => {
    expect send("sim", send("sim", "status")) == ""
    expect send("sim", send("sim", "cue")) == ""
    expect send("sim", send("sim", "settings")) == ""
    expect send("sim", [0, 1, 0xff]) == ""
    expect send("sim", "status{" ".repeat(max_datagram_size)}") == ""
    expect send("sim", "status").starts_with("ok ")
  })
}

test "a datagram may have 1,024 bytes, and no more" {
  with_server(() => {
    expect send("sim", "status".pad_end(1025)) == ""
    expect send("sim", "status".pad_end(1024)).starts_with("ok 0 ")
  })
}

test "the platform starts at center, and tells a cue at the bridge that none of it was felt" {
  with_server(() => {
    reply = send("sim", "cue 1 2 0 -1 0 0 0.1\n")
    start = "refused 1 reason=bridge_attached tick={field(reply, "tick")}"
    deck = "state=boarding pose={zeros} legs={centered}"
    whole = "2.000000,0.000000,-1.000000,0.000000,0.000000,0.100000"
    expect reply == "{start} {deck} error={whole} scale=1.000000\n"

    status = send("sim", "status")
    expect status == "ok 1 tick={field(status, "tick")} {deck} error={zeros} scale=1.000000\n"
    expect send("sim", "cue 1 2 0 -1 0 0 0.1") == ""

    largest = send("sim", "cue 2 -10000 0 0 0 0 10000")
    expect largest.starts_with("refused 2 reason=bridge_attached ")
    expect field(largest, "error")
      == "-10000.000000,0.000000,0.000000,0.000000,0.000000,10000.000000"
    nothing = send("sim", "cue 3 0 0 0 0 0 0")
    expect nothing.starts_with("refused 3 ") and field(nothing, "error") == zeros

    detached = send("sim", "detach 4")
    expect detached.starts_with("ok 4 tick=") and field(detached, "state") == "parked"
    expect field(detached, "error") == zeros
    wait(500ms)
    later = send("sim", "status")
    expect field(later, "state") == "parked" and field(later, "pose") == zeros
  })
}

test "a lone cue and a slow stream are played" {
  with_server(() => {
    _ = send("sim", "detach 1")
    first = send("sim", "cue 2 2 0 0 0 0 0")
    expect field(first, "pose") == "0.000200,0.000000,0.000000,0.000000,0.000000,0.000000"
    expect field(first, "error") == zeros

    for number in 3..23 {
      wait(85ms)
      expect field(send("sim", "status"), "state") == "cueing"
      _ = send("sim", "cue {number} 2 0 0 0 0 0")
    }

    last = send("sim", "status")
    expect tick_of(last) == tick_of(first) + 200
    pose = axes_in(last, "pose")
    expect pose.surge.is_near(0.37, 0.03) and pose.pitch.is_near(0.072, 0.005)
  })
}

test "silence settles the platform, and then the bridge can attach" {
  with_server(() => {
    _ = send("sim", "detach 1")
    _ = send("sim", "cue 2 1 -1 2 0.1 0.2 0.3")
    wait(1s)
    reply = send("sim", "attach 3")
    expect reply.starts_with("refused 3 reason=still_moving ")
    expect field(reply, "state") == "settling"

    wait(20s)
    attached = send("sim", "attach 4")
    expect field(attached, "state") == "boarding" and field(attached, "legs") == centered
  })
}

test "of two streams and an operator who all act at once, just one has its way" {
  with_server(() => {
    _ = send("sim", "detach 1")
    requests = ["cue 1 1 0 0 0 0 0", "cue 1 -1 0 0 0 0 0", "attach 1"]
    for i in 0..3 { udp_connect_to("client-{i}", 8090) }
    replies = simulate(only: [], () => tasks.map_index(3, i => send("client-{i}", requests[i])))
    expect replies.count(reply => reply.starts_with("ok 1 ")) == 1
    expect replies.count(reply => reply.starts_with("refused 1 ")) == 2
  })
}

test "a bad option exits with 2, and an address that's in use with 1" {
  with_server(() => {
    expect run_command("").exit_code == 2
    expect run_command("--listen nonsense").exit_code == 2
    expect run_command("--listen 127.0.0.1:8090").exit_code == 1
    expect send("sim", "status").starts_with("ok 0 ")
  })
}

test "SIGTERM stops the server at once" {
  with_server(() => {
    since = checkpoint()
    send_sigterm()
    expect since.exit_codes() == [0] and checkpoint().at - since.at < 1000
  })
}
