// wakeups --listen HOST:PORT [--margin 10ms]
//
// One task owns the broker and the socket, and another writes reports. README.md describes the
// protocol.
must only panic explicitly

import cli
import io
import net
import serving
import tasks
import ./broker { Broker }
import ./commands
import ./costs
import ./reporter { Finished, Job, Reports }
import ./terms { Margin }

// The task that sends the bursts never stops to replay a history.
claim never uses costs.analyze except [reporter.write_on_helper_thread]

// This is more than UDP can carry, so a request that's too long is refused and not dropped.
const max_request_size = 65_535

// A UDP broker that wakes each ring's radio as seldom as its subscriptions allow.
data Options is cli.Cli {
  listen: net.Address,    // where rings, publishers and developers send their requests
  margin: Margin = 10ms,  // how long before a deadline its burst begins
}

// Returns false if the system refused a datagram, which doesn't stop the others from being tried.
fn send(socket: net.Socket, address: net.Peer, datagrams: [List<u8>]) -> Bool {
  var were_all_sent = true
  for datagram in datagrams {
    if Udp.reply(socket, address, datagram) is not :sent { were_all_sent = false }
  }

  were_all_sent
}

fn send_due_bursts(socket: net.Socket, edit broker: Broker<net.Peer>) {
  while broker.take_burst(Clock.monotonic()) is some(burst) {
    was_sent = send(socket, burst.address, burst.datagrams)
    broker.count_burst(burst, Clock.monotonic(), was_sent)
  }
}

// Linux lets a sleep overrun by up to 0.5% of its length, which soon exceeds the margin. So a long
// sleep stops 1% short, and the loop then sleeps for what's left.
fn sleep_for(until_due: Duration) -> Duration {
  if until_due > 100ms { until_due - until_due / 100 } else { until_due }
}

// The address may have become a ring's while the report was written, and then it might not fit.
fn send_report(socket: net.Socket, broker: Broker<net.Peer>, report: Finished) {
  if broker.name_at(report.address) is none { _ = send(socket, report.address, report.datagrams) }
}

fn answer(socket: net.Socket, edit broker: Broker<net.Peer>, sender: net.Peer, request: [u8]) {
  match take commands.answer(edit broker, sender, request, Clock.monotonic(), Reports.is_full()) {
    :nothing => {}
    // A client has to allow for a lost reply.
    :reply(reply) => _ = Udp.reply(socket, sender, reply)
    :report(snapshot) => Reports.add(Job { address: sender, snapshot })
  }
}

// Returns when it's canceled, or if the socket fails. What's due is sent before each request is
// read and each report is sent, so a flood of those can't hold up a burst.
fn serve(socket: net.Socket, edit broker: Broker<net.Peer>) {
  var request = List<u8>()
  while tasks.yield_now() {
    send_due_bursts(socket, edit broker)
    if Reports.take_finished() is some(report) {
      send_report(socket, broker, report)
      continue
    }

    request.clear()
    wait = broker.time_until_due(Clock.monotonic()).map(sleep_for) else forever
    received = tasks.cancel_on_wake(reporter.has_finished, () => {
      tasks.limit_waits(wait, () => Udp.receive(socket, edit request, max_request_size))
    })

    match received {
      :ok(_, sender) => answer(socket, edit broker, sender, request)
      :refused | :timed_out | :canceled => {}
      :closed | :malformed => return
    }
  }
}

fn main() -> u8 {
  Options { listen, margin } = cli.read<Options>("wakeups") catch e { return cli.report(e) }
  _serving = serving.begin()
  socket = net.listen_udp(listen.host, listen.port) catch e { return io.report(1, "wakeups: {e}") }
  Console.line("listening on {listen}")

  var broker = Broker.new<net.Peer>(margin)
  was_told_to_stop = with Reports = reporter.Queues() {
    tasks.cancel_when(
      () => {
        serve(socket, edit broker)
        tasks.is_canceled()
      },
      () => {
        _ = tasks.cancel_when(() => Signal.wait_for_term(), reporter.run)
      },
    )
  }

  Log.line("stopping with {broker.waiting_count()} unsent messages")
  if was_told_to_stop { 0 } else { io.report(1, "wakeups: the socket failed") }
}
