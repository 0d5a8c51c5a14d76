// A simulated six-legged motion platform, which is driven over UDP.
import cli
import net
import serving
import tasks
import ./protocol
import ./station { Station }

const max_datagram_size = 1024  // A longer one is dropped.

// Simulates a flight simulator's motion platform, which is driven over UDP.
data Options is cli.Cli {
  listen: net.Address,  // where to receive datagrams
}

type SocketFailed {}

SocketFailed is Shown {
  fn text(self) -> LogLine { "the socket failed" }
}

// Runs until it's canceled.
fn serve(socket: net.Socket) {
  while not tasks.is_canceled() {
    var datagram = List<u8>()
    match Udp.receive(socket, edit datagram, max_datagram_size) {
      :ok(_, peer) => {
        if protocol.parse(datagram) is some(:status) {
          _ = Udp.reply(socket, peer, protocol.reply(Station().platform.motion.rig))
        }
      }
      :refused | :timed_out | :canceled => {}
      :closed | :malformed => fail SocketFailed {}
    }
  }
}

// The exit code is 2 for a bad option, and 1 for any other failure.
fn main() {
  Options { listen: address } = cli.read<Options>("platform")
  _serving = serving.begin()
  socket = net.listen_udp(address.host, address.port)
  port = LocalPort.of_socket(socket) else fail SocketFailed {}
  Console.line("listening on {address.line_with_port(port)}")
  tasks.cancel_when(() => serve(socket), () => { _ = Signal.wait_for_term() })
}
