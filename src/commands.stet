// Carries out each request, and words its reply.
import ./broker { Broker }
import ./protocol { Refusal, Request }
import ./report
import ./terms { min_datagram_size }

spec fn fits_any_ring(datagrams: [List<u8>]) -> Bool {
  every datagram in datagrams {
    datagram.size <= min_datagram_size and datagram.last() == '\n'
  }
}

// Returns the datagrams to send back.
pub fn answer<Address: Key + Plain>(
  edit broker: Broker<Address>,
  sender: Address,
  datagram: [u8],
  now: MonotonicTime,
) -> List<List<u8>> {
  // A reply to a ring fits the smallest size limit, even if it has only just registered.
  claim if (old broker).has_ring_at(sender) or broker.has_ring_at(sender) { fits_any_ring(result) }

  {
    request = protocol.parse(datagram) else return []
    run(edit broker, sender, request, now)
  } catch refusal {
    reply(refusal.reply)
  }
}

fn run<Address: Key + Plain>(
  edit broker: Broker<Address>,
  sender: Address,
  request: Request,
  now: MonotonicTime,
) -> List<List<u8>> fails Refusal {
  claim if succeeds and ((old broker).has_ring_at(sender) or broker.has_ring_at(sender)) {
    fits_any_ring(result)
  }

  match request {
    :register(ring, size_limit) => {
      broker.register(sender, ring, size_limit)
      reply("+ring\n")
    }
    :forget(ring) => {
      broker.forget(ring)
      reply("+forget\n")
    }
    :subscribe(topic, terms) => {
      broker.subscribe(sender, topic, terms)
      reply("+sub\n")
    }
    :unsubscribe(topic) => {
      broker.unsubscribe(sender, topic)
      reply("+unsub\n")
    }
    :publish(topic, line) => {
      receipt = broker.publish(topic, line, now)
      reply("+pub {receipt.accepted} {receipt.skipped}\n")
    }
    :report(ring) => {
      // A report's rows might not fit a ring's size limit.
      if broker.name_at(sender) is not none { fail :not_for_rings }
      (analysis, tally) = broker.analyze(ring, now)
      report.datagrams(ring, analysis, tally)
    }
  }
}

fn reply(text: Str) -> List<List<u8>> { [copy text.bytes] }
