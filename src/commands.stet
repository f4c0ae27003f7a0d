// Carries out each request, and words its reply.
import ./broker { Broker }
import ./protocol { Refusal, Request }
import ./report { Snapshot }
import ./terms { min_datagram_size }

pub type Answer =
  | nothing
  | reply(List<u8>)   // to send back at once
  | report(Snapshot)  // to send back when it has been written

// A reply fits the smallest size limit, and a report isn't for a ring.
spec fn suits_sender(answer: Answer, is_ring: Bool) -> Bool {
  match answer {
    :nothing => true
    :reply(datagram) => datagram.size <= min_datagram_size and datagram.last() == '\n'
    :report(_) => not is_ring
  }
}

// `is_busy` says that there's no room for another report.
pub fn answer<Address: Key + Plain>(
  edit broker: Broker<Address>,
  sender: Address,
  datagram: [u8],
  now: MonotonicTime,
  is_busy: Bool,
) -> Answer {
  claim suits_sender(result, (old broker).has_ring_at(sender) or broker.has_ring_at(sender))

  {
    request = protocol.parse(datagram) else return :nothing
    run(edit broker, sender, request, now, is_busy)
  } catch refusal {
    reply(refusal.reply)
  }
}

fn run<Address: Key + Plain>(
  edit broker: Broker<Address>,
  sender: Address,
  request: Request,
  now: MonotonicTime,
  is_busy: Bool,
) -> Answer fails Refusal {
  claim if succeeds {
    suits_sender(result, (old broker).has_ring_at(sender) or broker.has_ring_at(sender))
  }

  match request {
    :register(ring, size_limit) => {
      broker.register(sender, ring, size_limit)
      reply("+ring\n")
    }
    :forget(ring) => {
      broker.forget(ring)
      reply("+forget\n")
    }
    :subscribe(topic, terms) => {
      broker.subscribe(sender, topic, terms)
      reply("+sub\n")
    }
    :unsubscribe(topic) => {
      broker.unsubscribe(sender, topic)
      reply("+unsub\n")
    }
    :publish(topic, line) => {
      receipt = broker.publish(topic, line, now)
      reply("+pub {receipt.accepted} {receipt.skipped}\n")
    }
    :report(ring) => {
      // A report's rows might not fit a ring's size limit.
      if broker.name_at(sender) is not none { fail :not_for_rings }
      if is_busy { fail :busy }
      :report(broker.snapshot(ring, now))
    }
  }
}

fn reply(text: Str) -> Answer { :reply(copy text.bytes) }
