// wakeups --listen HOST:PORT [--margin 10ms]
//
// One task owns the broker and the socket, and another writes the answers to questions.
// README.md describes the protocol.
must only panic explicitly

import cli
import io
import net { LocalPort }
import serving
import tasks
import ./broker { Broker }
import ./commands
import ./costs
import ./dispatch { Dispatcher }
import ./history { History }
import ./replay
import ./questions { Answer, Asked, Questions }
import ./terms { Margin, min_datagram_size }
import ./turns { Turns }

// The task that sends the bursts never stops to copy out a history, or to replay one.
claim never uses History.recent except [questions.write_on_helper_thread]
claim never uses costs.analyze except [questions.write_on_helper_thread]
claim never uses replay.wakeups except [questions.write_on_helper_thread]

// There's no other way to take a ring's messages, or to send a datagram.
claim never uses Broker.take_from except [Dispatcher.take_datagram]
claim never uses Dispatcher.take_datagram except [send_bursts]
claim never uses Udp except [net.listen_udp, receive, send_bursts, send_answer, respond]

// This is more than UDP can carry, so a request that's too long is refused and not dropped.
const max_request_size = 65_535

// A UDP broker that wakes each ring's radio as seldom as its subscriptions allow.
data Options is cli.Cli {
  listen: net.Address,    // where rings, publishers and developers send their requests
  margin: Margin = 10ms,  // how long before a deadline its burst begins
}

type Progress =
  | paused                     // There may be more to send.
  | finished                   // There's nothing to send for now.
  | interrupted(unsent: Size)  // A send was canceled, or the socket is closed.

// Sends what's due, and then one more datagram of a burst that's under way, for as long as the
// bursts' turn lasts. A datagram that the system refuses doesn't stop the others from being tried.
fn send_bursts(
  socket: net.Socket,
  edit broker: Broker<net.Peer>,
  edit dispatcher: Dispatcher,
  edit turns: Turns,
) -> Progress {
  // Each datagram that's taken is sent once, and only counts as sent if it was.
  claim before Udp.reply(_, address, bytes) {
    last Dispatcher.take_datagram<net.Peer> returned some(outgoing)
      and address == outgoing.address
      and bytes == outgoing.datagram.bytes
      and Udp.reply.calls.size == Dispatcher.take_datagram<net.Peer>.calls.size - 1
  }

  claim Udp.reply.calls.size
    == Dispatcher.take_datagram<net.Peer>.calls.size - (if result is :finished { 1 } else { 0 })

  claim Broker<net.Peer>.count.calls.size
    == Udp.reply.calls.size - (if result is :interrupted(_) { 1 } else { 0 })
  claim before Broker<net.Peer>.count(_, counted, ended, was_sent) {
    last Dispatcher.take_datagram<net.Peer> returned some(outgoing)
      and identical(counted, outgoing)
      and last Udp.reply returned outcome
      and was_sent == (outcome is :sent)
      and last Clock.monotonic returned time
      and time == ended
  }

  claim if result is :finished { last Dispatcher.take_datagram<net.Peer> returned none }

  // No message is taken from the broker once it can't be sent.
  claim before Dispatcher.take_datagram<net.Peer> {
    every Udp.reply returned outcome { outcome is not :canceled | :closed }
  }

  // The messages of a datagram that's interrupted are counted.
  claim (result is :interrupted(_))
    == any Udp.reply returned outcome { outcome is :canceled | :closed }
  claim if result is :interrupted(unsent) {
    last Dispatcher.take_datagram<net.Peer> returned some(outgoing)
      and unsent == outgoing.datagram.message_count
  }

  // It only leaves something that's due when its turn is over.
  claim result is :interrupted(_)
    or turns.turn is :requests(_)
    or (last Dispatcher.take_datagram<net.Peer> returned taken and taken?.is_due != true)

  // It goes by the clock, and only carries on for as long as what it takes is due, and for 2 ms.
  claim before Dispatcher.take_datagram<net.Peer>(_, _, now) {
    last Clock.monotonic returned time
      and time == now
      and Clock.monotonic.calls[0].result is some(began)
      and now - began <= 2ms
      and every Dispatcher.take_datagram<net.Peer> returned taken { taken?.is_due == true }
  }

  var now = Clock.monotonic()
  while turns.turn is :bursts(_) {
    invariant Clock.monotonic.calls[0].result is some(began)
      and if turns.turn is :bursts(left) { now - began + left <= 2ms }

    outgoing = dispatcher.take_datagram(edit broker, now) else return :finished
    outcome = Udp.reply(socket, outgoing.address, outgoing.datagram.bytes)
    if outcome is :canceled | :closed { return :interrupted(outgoing.datagram.message_count) }
    ended = Clock.monotonic()
    broker.count(outgoing, ended, outcome is :sent)
    turns.record(if outgoing.is_due { :sent_due(ended - now) } else { :sent_rider(ended - now) })
    if not outgoing.is_due { break }
    now = ended
  }

  :paused
}

// Linux lets a sleep overrun by up to 0.5% of its length, which soon exceeds the margin. So a long
// sleep stops 1% short, and the loop then sleeps for what's left.
fn sleep_for(until_due: Duration) -> Duration {
  claim result <= until_due
  claim if until_due > 100ms { until_due / 2 < result and result + result / 200 < until_due }

  if until_due > 100ms { until_due - until_due / 100 } else { until_due }
}

// The address may have become a ring's while the answer was written, and then it might not fit.
fn send_answer(socket: net.Socket, broker: Broker<net.Peer>, answer: Answer) {
  claim before Udp.reply(_, to, _) { to == answer.address and not broker.has_ring_at(to) }

  // Otherwise each of its datagrams is sent once, in order.
  claim before Udp.reply(_, _, bytes) { answer.datagrams.get(Udp.reply.calls.size) == bytes }
  claim broker.has_ring_at(answer.address) or Udp.reply.calls.size == answer.datagrams.size

  if broker.name_at(answer.address) is not none { return }
  for datagram in answer.datagrams { _ = Udp.reply(socket, answer.address, datagram) }
}

fn respond(socket: net.Socket, edit broker: Broker<net.Peer>, sender: net.Peer, request: [u8]) {
  claim Udp.reply.calls.size <= 1
  claim before Udp.reply(_, to, reply) { to == sender and reply.size <= min_datagram_size }

  // The request is carried out once, as it came, and a message's wait begins at the clock's time.
  claim commands.respond<net.Peer>.calls.size == 1
  claim before commands.respond<net.Peer>(_, from, datagram, now, _) {
    from == sender and datagram == request and last Clock.monotonic returned time and time == now
  }

  match take commands.respond(
    edit broker,
    sender,
    request,
    Clock.monotonic(),
    Questions.is_full(),
  ) {
    :nothing => {}
    // A client has to allow for a lost reply.
    :reply(reply) => _ = Udp.reply(socket, sender, reply)
    :question(snapshot) => Questions.add_question(Asked { address: sender, snapshot })
  }
}

// Also stops waiting when an answer has been written. With no wait, reads a request if one has
// come.
fn receive(socket: net.Socket, edit request: List<u8>, wait: Duration) -> Udp.receive {
  claim never uses Udp except [Udp.receive, Udp.receive_now]

  // Either way, there's room for the most that a datagram can carry.
  claim before Udp.receive(_, _, max_bytes) { max_bytes >= 65_527 }
  claim before Udp.receive_now(_, _, max_bytes) { max_bytes >= 65_527 }

  request.clear()
  if wait == 0s {
    return match Udp.receive_now(socket, edit request, max_request_size) {
      :ok(size, sender) => :ok(size, sender)
      :empty => :timed_out
      :refused => :refused
      :closed => :closed
    }
  }

  tasks.cancel_on_wake(questions.has_answer, () => {
    tasks.limit_waits(wait, () => Udp.receive(socket, edit request, max_request_size))
  })
}

type Served = one | nothing | socket_failed

// Sends an answer if one has been written, and otherwise waits that long for a request.
fn serve_request(
  socket: net.Socket,
  edit broker: Broker<net.Peer>,
  edit buffer: List<u8>,
  wait: Duration,
) -> Served {
  if Questions.take_answer() is some(answer) {
    send_answer(socket, broker, answer)
    return :one
  }

  match receive(socket, edit buffer, wait) {
    :ok(_, sender) => respond(socket, edit broker, sender, buffer)
    :refused | :timed_out | :canceled => return :nothing
    :closed | :malformed => return :socket_failed
  }

  :one
}

// There's more to send, so this doesn't wait, and it records the time that it takes.
fn serve_request_mid_burst(
  socket: net.Socket,
  edit broker: Broker<net.Peer>,
  edit buffer: List<u8>,
  edit turns: Turns,
) -> Served {
  started = Clock.monotonic()
  was_anything_due = dispatch.is_anything_due(broker, started)
  served = serve_request(socket, edit broker, edit buffer, wait: 0s)
  if served is not :one {
    turns.record(:nothing_to_read)
    return served
  }

  workload = dispatch.workload(broker, Clock.monotonic())
  became_due = workload is not none and not was_anything_due
  turns.record(
    if became_due { :became_due } else { :served(Clock.monotonic() - started, workload) }
  )
  served
}

// Runs until it's canceled or the socket fails, and returns how many messages were still to be
// sent. Bursts take turns with requests, as turns.stet decides.
fn serve(socket: net.Socket, edit broker: Broker<net.Peer>) -> i128 {
  claim if last send_bursts returned :interrupted(unsent) {
    result == broker.waiting_count() + unsent
  } else {
    result == broker.waiting_count()
  }

  claim before receive(_, _, wait) {
    send_bursts.calls.size > receive.calls.size + send_answer.calls.size
      and (wait == 0s
        or (last send_bursts returned :finished
          and last dispatch.time_until_due<net.Peer> returned longest
          and if longest is some(time) { wait <= sleep_for(time) }))
  }

  claim before dispatch.time_until_due<net.Peer>(_, now) {
    last Clock.monotonic returned time and time == now
  }

  claim before respond(_, _, sender, _) { last receive returned :ok(_, from) and from == sender }

  // Each answer that's collected is sent once, before the next request is read.
  claim before receive { last Questions.take_answer returned none }
  claim before send_answer(_, _, sent) {
    last Questions.take_answer returned some(answer) and identical(sent, answer)
  }

  claim before Questions.take_answer {
    Questions.take_answer.calls.size == send_answer.calls.size + receive.calls.size
  }

  var buffer = List<u8>(), dispatcher = Dispatcher(), turns = Turns(broker.margin)
  while tasks.yield_now() {
    served = match send_bursts(socket, edit broker, edit dispatcher, edit turns) {
      :paused => serve_request_mid_burst(socket, edit broker, edit buffer, edit turns)
      :finished => {
        turns.record(:nothing_to_send)
        wait = dispatch.time_until_due(broker, Clock.monotonic()).map(sleep_for) else forever
        serve_request(socket, edit broker, edit buffer, wait)
      }
      :interrupted(unsent) => return broker.waiting_count() + unsent
    }

    if served is :socket_failed { break }
  }

  broker.waiting_count()
}

fn main() -> u8 {
  Options { listen, margin } = cli.read<Options>("wakeups") catch e { return cli.report(e) }
  _serving = serving.begin()
  socket = net.listen_udp(listen.host, listen.port) catch e { return io.report(1, "wakeups: {e}") }
  port = LocalPort.of_socket(socket) else listen.port.number()
  Console.line("listening on {listen.line_with_port(port)}")

  var broker = Broker.new<net.Peer>(margin)
  (unsent, was_told_to_stop) = with Questions = questions.Queues() {
    tasks.cancel_when(
      () => (serve(socket, edit broker), tasks.is_canceled()),
      () => {
        _ = tasks.cancel_when(() => Signal.wait_for_term(), questions.run)
      },
    )
  }

  Log.line("stopping with {unsent} unsent messages")
  if was_told_to_stop { 0 } else { io.report(1, "wakeups: the socket failed") }
}
