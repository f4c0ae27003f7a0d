// wakeups --listen HOST:PORT [--margin 10ms]
//
// One task owns the broker and the socket, and another writes reports. README.md describes the
// protocol.
must only panic explicitly

import cli
import io
import net
import serving
import tasks
import ./broker { Broker }
import ./commands
import ./costs
import ./reporter { Finished, Job, Reports }
import ./terms { Margin, min_datagram_size }

// The task that sends the bursts never stops to replay a history.
claim never uses costs.analyze except [reporter.write_on_helper_thread]

// There's no other way to take a ring's messages, or to send a datagram.
claim never uses Broker.take_burst except [send_due_bursts]
claim never uses Udp except [net.listen_udp, receive, send_due_bursts, send_report, answer]

// This is more than UDP can carry, so a request that's too long is refused and not dropped.
const max_request_size = 65_535

// A UDP broker that wakes each ring's radio as seldom as its subscriptions allow.
data Options is cli.Cli {
  listen: net.Address,    // where rings, publishers and developers send their requests
  margin: Margin = 10ms,  // how long before a deadline its burst begins
}

// Returns false if the system refused a datagram, which doesn't stop the others from being tried.
fn send(socket: net.Socket, address: net.Peer, datagrams: [List<u8>]) -> Bool {
  claim Udp.reply.calls.map(call => call.args.bytes) == datagrams
  claim before Udp.reply(_, to, _) { to == address }
  claim result == every Udp.reply returned outcome { outcome is :sent }

  var were_all_sent = true
  for datagram in datagrams {
    if Udp.reply(socket, address, datagram) is not :sent { were_all_sent = false }
  }

  were_all_sent
}

fn send_due_bursts(socket: net.Socket, edit broker: Broker<net.Peer>) {
  // Each burst that's taken is sent once, and only counts as sent if it was.
  claim before send(_, address, datagrams) {
    last Broker<net.Peer>.take_burst returned some(burst)
      and address == burst.address
      and datagrams == burst.datagrams
      and send.calls.size == Broker<net.Peer>.take_burst.calls.size - 1
  }

  claim send.calls.size == Broker<net.Peer>.take_burst.calls.size - 1
  claim before Broker<net.Peer>.count_burst(_, _, _, was_sent) {
    last send returned outcome and outcome == was_sent
  }

  claim last Broker<net.Peer>.take_burst returned none
  claim before Broker<net.Peer>.take_burst(_, now) {
    last Clock.monotonic returned time and time == now
  }

  while broker.take_burst(Clock.monotonic()) is some(burst) {
    was_sent = send(socket, burst.address, burst.datagrams)
    broker.count_burst(burst, Clock.monotonic(), was_sent)
  }
}

// Linux lets a sleep overrun by up to 0.5% of its length, which soon exceeds the margin. So a long
// sleep stops 1% short, and the loop then sleeps for what's left.
fn sleep_for(until_due: Duration) -> Duration {
  claim result <= until_due
  claim if until_due > 100ms { until_due / 2 < result and result + result / 200 < until_due }

  if until_due > 100ms { until_due - until_due / 100 } else { until_due }
}

// The address may have become a ring's while the report was written, and then it might not fit.
fn send_report(socket: net.Socket, broker: Broker<net.Peer>, report: Finished) {
  claim if broker.has_ring_at(report.address) { Udp.reply never called }

  if broker.name_at(report.address) is none { _ = send(socket, report.address, report.datagrams) }
}

fn answer(socket: net.Socket, edit broker: Broker<net.Peer>, sender: net.Peer, request: [u8]) {
  claim Udp.reply.calls.size <= 1
  claim before Udp.reply(_, to, reply) { to == sender and reply.size <= min_datagram_size }

  match take commands.answer(edit broker, sender, request, Clock.monotonic(), Reports.is_full()) {
    :nothing => {}
    // A client has to allow for a lost reply.
    :reply(reply) => _ = Udp.reply(socket, sender, reply)
    :report(snapshot) => Reports.add(Job { address: sender, snapshot })
  }
}

// Also stops waiting when a report has been written.
fn receive(socket: net.Socket, edit request: List<u8>, wait: Duration) -> Udp.receive {
  request.clear()
  tasks.cancel_on_wake(reporter.has_finished, () => {
    tasks.limit_waits(wait, () => Udp.receive(socket, edit request, max_request_size))
  })
}

// Returns when it's canceled, or if the socket fails. What's due is sent before each request is
// read and each report is sent, so a flood of those can't hold up a burst.
fn serve(socket: net.Socket, edit broker: Broker<net.Peer>) {
  claim before receive(_, _, wait) {
    send_due_bursts.calls.size > receive.calls.size + send_report.calls.size
      and last Broker<net.Peer>.time_until_due returned until_due
      and if until_due is some(time) { wait <= sleep_for(time) }
  }

  var request = List<u8>()
  while tasks.yield_now() {
    send_due_bursts(socket, edit broker)
    if Reports.take_finished() is some(report) {
      send_report(socket, broker, report)
      continue
    }

    wait = broker.time_until_due(Clock.monotonic()).map(sleep_for) else forever
    match receive(socket, edit request, wait) {
      :ok(_, sender) => answer(socket, edit broker, sender, request)
      :refused | :timed_out | :canceled => {}
      :closed | :malformed => return
    }
  }
}

fn main() -> u8 {
  Options { listen, margin } = cli.read<Options>("wakeups") catch e { return cli.report(e) }
  _serving = serving.begin()
  socket = net.listen_udp(listen.host, listen.port) catch e { return io.report(1, "wakeups: {e}") }
  Console.line("listening on {listen}")

  var broker = Broker.new<net.Peer>(margin)
  was_told_to_stop = with Reports = reporter.Queues() {
    tasks.cancel_when(
      () => {
        serve(socket, edit broker)
        tasks.is_canceled()
      },
      () => {
        _ = tasks.cancel_when(() => Signal.wait_for_term(), reporter.run)
      },
    )
  }

  Log.line("stopping with {broker.waiting_count()} unsent messages")
  if was_told_to_stop { 0 } else { io.report(1, "wakeups: the socket failed") }
}
