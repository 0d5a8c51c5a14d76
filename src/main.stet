// A simulated six-legged motion platform, which is driven over UDP.
import cli
import net
import serving
import tasks
import ./pace { Arrival }
import ./platform { Command }
import ./protocol
import ./rig { tick_seconds, tick_time }
import ./senders { Sequence }
import ./station { Station }

const max_datagram_size = 1024  // A longer one is dropped.

// Simulates a flight simulator's motion platform, which is driven over UDP.
data Options is cli.Cli {
  listen: net.Address,  // where to receive datagrams
}

type SocketFailed {}

SocketFailed is Shown {
  fn text(self) -> LogLine { "the socket failed" }
}

type Server {
  socket: net.Socket,
  next_tick: MonotonicTime,
  station: Station = Station(),
  // An accepted cue is answered after the next tick, so that its reply can say what came of it.
  unanswered: List<(net.Peer, Sequence, Command)> = [],
}

// Runs until it's canceled. One task does everything, so a tick never sees half of a command.
fn Server.run(edit self) {
  while not tasks.is_canceled() { @receive(@catch_up()) }
}

// Runs the ticks that are due, and returns the time until the next.
fn Server.catch_up(edit self) -> Duration {
  loop {
    wait = @next_tick - Clock.monotonic()
    if wait > 0s { return wait }
    @tick()
    @next_tick += tick_time  // Ticks that are overdue are made up, and never stretched.
  }
}

fn Server.tick(edit self) {
  @station.tick()
  for (peer, sequence, cue) in @unanswered {
    @send(peer, protocol.accepted(sequence, cue, @station))
  }

  @unanswered.clear()
}

fn Server.receive(edit self, wait: Duration) {
  var datagram = List<u8>()
  match tasks.limit_waits(wait, () => Udp.receive(@socket, edit datagram, max_datagram_size)) {
    :ok(_, peer) => {
      left = @catch_up()  // The process may have stalled in that wait.
      @handle(peer, datagram, arrival: 1.0 - left.float_seconds() / tick_seconds)
    }
    :refused | :timed_out | :canceled => {}
    :closed | :malformed => fail SocketFailed {}
  }
}

fn Server.handle(edit self, peer: net.Peer, datagram: [u8], arrival: Arrival) {
  sender = peer.endpoint() else panic("a UDP datagram has a sender")
  request = protocol.parse(datagram) catch mistake { return @send(peer, protocol.invalid(mistake)) }
  match request {
    none => {}
    some(:status) => @send(peer, protocol.status(@station.senders.last_sequence(sender), @station))
    some(:settings) =>
      @send(peer, protocol.current_settings(@station.senders.last_sequence(sender), @station))
    some(:numbered(sequence, command)) => {
      match @station.receive(sender, sequence, command, arrival) {
        :accepted if command is :cue(_) => @unanswered.push((peer, sequence, command))
        :accepted => @send(peer, protocol.accepted(sequence, command, @station))
        :refused(refusal) => @send(peer, protocol.refused(sequence, command, refusal, @station))
        :ignored => {}
      }
    }
  }
}

// A reply that can't be sent is like any other that's lost.
fn Server.send(self, peer: net.Peer, reply: Str) { _ = Udp.reply(@socket, peer, reply) }

// The exit code is 2 for a bad option, and 1 for any other failure.
fn main() {
  Options { listen: address } = cli.read<Options>("platform")
  _serving = serving.begin()
  socket = net.listen_udp(address.host, address.port)
  port = LocalPort.of_socket(socket) else fail SocketFailed {}
  Console.line("listening on {address.line_with_port(port)}")
  var server = Server { socket, next_tick: Clock.monotonic() + tick_time }
  tasks.cancel_when(() => server.run(), () => { _ = Signal.wait_for_term() })
}
