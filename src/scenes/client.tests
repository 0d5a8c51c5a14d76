// What a simulator and a console do in a scene, which is a test that runs the real main on a
// simulated network and clock.
import tasks
import server/scenarios { wait, write_bytes }
import ../axes { Axes }
import ../replies { field }

pub const zeros = "0.000000,0.000000,0.000000,0.000000,0.000000,0.000000"
pub const centered = "2.800000,2.800000,2.800000,2.800000,2.800000,2.800000"

// Sends a datagram, and returns the reply, which is empty if none came within 50 ms.
pub fn send(client: Str, datagram: [u8]) -> Text {
  write_bytes(client, datagram, 50ms).bytes().utf8_lossy()
}

// Sends the datagrams with no time between them, and returns as many replies.
pub fn send_burst(datagrams: [Text]) -> List<Text> {
  tasks.map(datagrams, datagram => send("sim", datagram))
}

pub fn cue_request(number: Int, cue: Axes) -> Text {
  "cue {number} {cue.array().map(value => "{value}").join(" ")}"
}

pub fn tune(client: Str, number: Int, settings: Str) {
  expect send(client, "tune {number} {settings}").starts_with("ok {number} ")
}

// How long a request that's answered at once takes on the simulated network.
const round_trip = 3ms

// The simulator sends a cue at every tick, counted from 0, and this returns the replies. An
// accepted cue is answered after its tick, but a refusal comes at once, so the rest of the tick is
// waited out.
pub fn stream(ticks: Int, cue_at: fn(Int) -> Axes) -> List<Text> {
  last = send("sim", "status").words().get(1)?.to_int() else panic("status has no number")
  List.filled_by(ticks, tick => {
    reply = send("sim", cue_request(last + 1 + tick, cue_at(tick)))
    if reply.starts_with("refused ") { wait(10ms - round_trip) }
    reply
  })
}

// Each reply's reason, or "ok", with repeats left out.
pub fn verdicts(replies: [Text]) -> List<Text> {
  var words =
    replies.map(reply => if reply.starts_with("ok ") { "ok" } else { field(reply, "reason") })
  words.dedup()
  words
}
