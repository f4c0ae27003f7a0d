// wakeups --listen HOST:PORT [--margin 10ms]
//
// One task owns the broker and the socket. README.md describes the protocol.
must only panic explicitly

import cli
import io
import net
import serving
import tasks
import ./broker { Broker, Burst }
import ./commands
import ./terms { Margin }

// This is more than UDP can carry, so a request that's too long is refused and not dropped.
const max_request_size = 65_535

// A UDP broker that wakes each ring's radio as seldom as its subscriptions allow.
data Options is cli.Cli {
  listen: net.Address,    // where rings, publishers and developers send their requests
  margin: Margin = 10ms,  // how long before a deadline its burst begins
}

fn send_burst(socket: net.Socket, burst: Burst<net.Peer>) {
  for datagram in burst.datagrams { _ = Udp.reply(socket, burst.address, datagram) }
}

// Returns when it's canceled, or if the socket fails. What's due is sent before each request is
// read, so a flood of requests can't hold up a burst.
fn serve(socket: net.Socket, edit broker: Broker<net.Peer>) {
  var request = List<u8>()
  while tasks.yield_now() {
    while broker.take_burst(Clock.monotonic()) is some(burst) { send_burst(socket, burst) }

    request.clear()
    wait = broker.time_until_due(Clock.monotonic()) else forever
    match tasks.limit_waits(wait, () => Udp.receive(socket, edit request, max_request_size)) {
      :ok(_, sender) => {
        for datagram in commands.answer(edit broker, sender, request, Clock.monotonic()) {
          _ = Udp.reply(socket, sender, datagram)  // A reply may be lost, like any datagram.
        }
      }
      :refused | :timed_out | :canceled => {}
      :closed | :malformed => return
    }
  }
}

fn main() -> u8 {
  Options { listen, margin } = cli.read<Options>("wakeups") catch e { return cli.report(e) }
  _serving = serving.begin()
  socket = net.listen_udp(listen.host, listen.port) catch e { return io.report(1, "wakeups: {e}") }
  Console.line("listening on {listen}")

  var broker = Broker.new<net.Peer>(margin)
  was_told_to_stop = tasks.cancel_when(
    () => {
      serve(socket, edit broker)
      tasks.is_canceled()
    },
    () => { _ = Signal.wait_for_term() },
  )
  Log.line("stopping with {broker.waiting_count()} unsent messages")
  if was_told_to_stop { 0 } else { io.report(1, "wakeups: the socket failed") }
}
