// wakeups --listen HOST:PORT
//
// One task owns the broker and the socket. README.md describes the protocol.
must only panic explicitly

import cli
import io
import net
import serving
import tasks
import ./broker { Broker }
import ./commands

// This is more than UDP can carry, so a request that's too long is refused and not dropped.
const max_request_size = 65_535

// A UDP broker that wakes each ring's radio as seldom as its subscriptions allow.
data Options is cli.Cli {
  listen: net.Address,  // where rings, publishers and developers send their requests
}

// Returns when it's canceled, or if the socket fails.
fn serve(socket: net.Socket, edit broker: Broker<net.Peer>) {
  var request = List<u8>()
  while tasks.yield_now() {
    request.clear()
    match Udp.receive(socket, edit request, max_request_size) {
      :ok(_, sender) => {
        for datagram in commands.answer(edit broker, sender, request) {
          _ = Udp.reply(socket, sender, datagram)  // The client asks again if this is lost.
        }
      }
      :refused | :timed_out | :canceled => {}
      :closed | :malformed => return
    }
  }
}

fn main() -> u8 {
  Options { listen } = cli.read<Options>("wakeups") catch e { return cli.report(e) }
  _serving = serving.begin()
  socket = net.listen_udp(listen.host, listen.port) catch e { return io.report(1, "wakeups: {e}") }
  Console.line("listening on {listen}")

  var broker = Broker.new<net.Peer>()
  was_told_to_stop = tasks.cancel_when(
    () => {
      serve(socket, edit broker)
      tasks.is_canceled()
    },
    () => { _ = Signal.wait_for_term() },
  )
  if was_told_to_stop { 0 } else { io.report(1, "wakeups: the socket failed") }
}
