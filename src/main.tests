// These tests run the real main on a simulated network and clock.
import server/scenarios { checkpoint, send_sigterm, udp_connect_to, write_bytes }

with scenarios

fn with_server(scenario: fn()) {
  scenarios.run(main, settings: ["--listen", "127.0.0.1:8090"], () => {
    udp_connect_to("sim", 8090)
    scenario()
  })
}

// Sends a datagram, and returns the reply, which is empty if none came within 50 ms.
fn send(client: Str, datagram: [u8]) -> Text {
  write_bytes(client, datagram, 50ms).bytes().utf8_lossy()
}

const zeros = "0.000000,0.000000,0.000000,0.000000,0.000000,0.000000"
const centered = "2.800000,2.800000,2.800000,2.800000,2.800000,2.800000"

test "the platform starts at center" {
  with_server(() => {
    expect send("sim", "status\n") == "ok pose={zeros} legs={centered}\n"
  })
}

test "a datagram that isn't a request gets no reply" {
  with_server(() => {
    expect send("sim", send("sim", "status")) == ""
    expect send("sim", [0, 1, 0xff]) == ""
    expect send("sim", "status{" ".repeat(max_datagram_size)}") == ""
    expect send("sim", "status").starts_with("ok ")
  })
}

test "SIGTERM stops the server at once" {
  with_server(() => {
    since = checkpoint()
    send_sigterm()
    expect since.exit_codes() == [0] and checkpoint().at - since.at < 1000
  })
}
