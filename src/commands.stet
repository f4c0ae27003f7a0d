// Carries out each request, and words its reply.
import ./backlog { Backlog, Message }
import ./broker { Broker, counts_from_last_change, was_offered }
import ./protocol { Refusal, Request }
import ./answers { Snapshot }
import ./ring { Ring }
import ./terms { Name, min_datagram_size }

pub type Response =
  | nothing
  | reply(List<u8>)     // to send back at once
  | question(Snapshot)  // whose answer is sent when it has been written

// A reply fits the smallest size limit, and a ring gets no answer to a question.
spec fn suits_sender(response: Response, is_ring: Bool) -> Bool {
  match response {
    :nothing => true
    :reply(datagram) => datagram.size <= min_datagram_size and datagram.last() == '\n'
    :question(_) => not is_ring
  }
}

// Says that all that was waiting still is, unless the request was for it to go.
spec fn loses_nothing<Address: Key + Plain>(
  request: Request,
  sender: Address,
  now: MonotonicTime,
  was: Broker<Address>,
  broker: Broker<Address>,
) -> Bool {
  every name, client in was.clients {
    every topic, before in client.ring.backlogs {
      request == :forget(name)
        or (request == :unsubscribe(topic) and client.address == sender)
        or (broker.clients.get(name)?.ring.backlogs.get(topic) is some(after)
          and after.deadline <= before.deadline
          and keeps_messages(request, now, topic, client.ring, before, after))
    }
  }
}

spec fn keeps_messages(
  request: Request,
  now: MonotonicTime,
  topic: Name,
  ring: Ring,
  before: Backlog,
  after: Backlog,
) -> Bool {
  identical(after, before) or match request {
    :subscribe(changed, terms) =>
      changed == topic and backlog.has_tightened(terms.limit, before, after)
    :publish(published, line) => published == topic
      and ring.subscriptions.get(topic) is some(terms)
      and backlog.has_added(Message(line, now, terms.limit), terms.keep, before, after)
    else => false
  }
}

// Says that whatever is waiting was waiting before, or else has just been published.
spec fn invents_nothing<Address: Key + Plain>(
  request: Request,
  now: MonotonicTime,
  was: Broker<Address>,
  broker: Broker<Address>,
) -> Bool {
  every name, client in broker.clients {
    every topic, after in client.ring.backlogs {
      was.clients.get(name)?.ring.backlogs.get(topic) is not none
        or (request is :publish(published, line)
          and published == topic
          and after.messages.items() is [message]
          and after.leaving == 0
          and message.line == line
          and message.since == now)
    }
  }
}

// Says that a publication has been offered to every ring.
spec fn offers_to_all<Address: Key + Plain>(
  request: Request,
  now: MonotonicTime,
  was: Broker<Address>,
  broker: Broker<Address>,
) -> Bool {
  :publish(topic, line) = request else return true
  every name, before in was.clients {
    broker.clients.get(name) is some(after) and was_offered(topic, line, now, before, after)
  }
}

// Says that the limits which the broker now keeps to are the ones that were asked for.
spec fn is_carried_out<Address: Key + Plain>(
  request: Request,
  sender: Address,
  broker: Broker<Address>,
) -> Bool {
  match request {
    :register(name, size_limit) => broker.clients.get(name) is some(client)
      and client.address == sender
      and client.ring.size_limit == size_limit
    :forget(name) => not broker.clients.has(name)
    :subscribe(topic, terms) => every _, client in broker.clients {
      client.address != sender or client.ring.subscriptions.get(topic) == terms
    }
    :unsubscribe(topic) => every _, client in broker.clients {
      client.address != sender or not client.ring.subscriptions.has(topic)
    }
    :number(is_on) => every _, client in broker.clients {
      client.address != sender or (client.ring.next_number is not none) == is_on
    }
    :publish(_, _) | :ask(_, _) => true
  }
}

// Says that no ring has an address, a size limit or terms that it didn't have or ask for.
spec fn changes_no_other_terms<Address: Key + Plain>(
  request: Request,
  sender: Address,
  was: Broker<Address>,
  broker: Broker<Address>,
) -> Bool {
  broker.margin == was.margin and every name, before in was.clients {
    request == :forget(name)
      or (broker.clients.get(name) is some(after)
        and after.ring.size_limit == before.ring.size_limit
        and (after.address == before.address or request == :register(name, after.ring.size_limit))
        and every topic: Name {
          after.ring.subscriptions.get(topic) == before.ring.subscriptions.get(topic)
            or (before.address == sender and changes_terms_of(topic, request))
        })
  }
}

spec fn changes_terms_of(topic: Name, request: Request) -> Bool {
  request is :subscribe(changed, _) | :unsubscribe(changed) and changed == topic
}

// Says that a ring's count of real bursts begins when it registers or its subscriptions change.
spec fn keeps_counts<Address: Key + Plain>(was: Broker<Address>, broker: Broker<Address>) -> Bool {
  every name, after in broker.clients {
    if was.clients.get(name) is some(before) {
      counts_from_last_change(before, after)
    } else {
      after.causes.bursts.is_empty()
    }
  }
}

// Says that a ring begins without numbers, and that no request but its own `number` touches its
// count. That one leaves the same messages due at the same times.
spec fn keeps_numbers<Address: Key + Plain>(
  request: Request,
  sender: Address,
  was: Broker<Address>,
  broker: Broker<Address>,
) -> Bool {
  every name, after in broker.clients {
    if was.clients.get(name) is some(before) {
      after.ring.next_number == before.ring.next_number
        or (request is :number(is_on)
          and before.address == sender
          and ring.has_set_numbering(is_on, before.ring, after.ring))
    } else {
      after.ring.next_number is none
    }
  }
}

// Says that an answer goes by the question that was asked, and by that ring as it is now.
spec fn has_true_snapshot<Address: Key + Plain>(
  request: Request,
  now: MonotonicTime,
  broker: Broker<Address>,
  response: Response,
) -> Bool {
  :question(snapshot) = response else return true
  request is :ask(name, question)
    and broker.clients.get(name) is some(client)
    and answers.is_true_to(snapshot.coverage, client.history, client.causes, now)
    and snapshot.holds(question, client.ring.subscriptions, client.history, now, broker.margin)
}

spec fn is_refusal(response: Response) -> Bool { response is :reply(text) and text.first() == '-' }

// `is_busy` says that there's no room for another question.
pub fn respond<Address: Key + Plain>(
  edit broker: Broker<Address>,
  sender: Address,
  datagram: [u8],
  now: MonotonicTime,
  is_busy: Bool,
) -> Response {
  claim suits_sender(result, (old broker).has_ring_at(sender) or broker.has_ring_at(sender))
  claim if protocol.parse(datagram) returns some(request) {
    loses_nothing(request, sender, now, old broker, broker)
      and invents_nothing(request, now, old broker, broker)
      and offers_to_all(request, now, old broker, broker)
      and changes_no_other_terms(request, sender, old broker, broker)
      and keeps_counts(old broker, broker)
      and keeps_numbers(request, sender, old broker, broker)
      and has_true_snapshot(request, now, broker, result)
      and (request is not :ask(_, _) or identical(broker, old broker))
      and if is_refusal(result) {
        identical(broker, old broker)
      } else {
        is_carried_out(request, sender, broker)
      }
  } else {
    identical(broker, old broker)
  }

  {
    request = protocol.parse(datagram) else return :nothing
    run(edit broker, sender, request, now, is_busy)
  } catch refusal {
    reply(refusal.reply)
  }
}

fn run<Address: Key + Plain>(
  edit broker: Broker<Address>,
  sender: Address,
  request: Request,
  now: MonotonicTime,
  is_busy: Bool,
) -> Response fails Refusal {
  claim if succeeds {
    suits_sender(result, (old broker).has_ring_at(sender) or broker.has_ring_at(sender))
  }

  claim loses_nothing(request, sender, now, old broker, broker)
  claim invents_nothing(request, now, old broker, broker)
  claim offers_to_all(request, now, old broker, broker)
  claim changes_no_other_terms(request, sender, old broker, broker)
  claim keeps_counts(old broker, broker)
  claim keeps_numbers(request, sender, old broker, broker)
  claim if succeeds { has_true_snapshot(request, now, broker, result) }
  claim if succeeds {
    is_carried_out(request, sender, broker) and not is_refusal(result)
  }

  claim if fails or request is :ask(_, _) { identical(broker, old broker) }

  match request {
    :register(ring, size_limit) => {
      broker.register(sender, ring, size_limit)
      reply("+ring\n")
    }
    :forget(ring) => {
      broker.forget(ring)
      reply("+forget\n")
    }
    :subscribe(topic, terms) => {
      broker.subscribe(sender, topic, terms)
      reply("+sub\n")
    }
    :unsubscribe(topic) => {
      broker.unsubscribe(sender, topic)
      reply("+unsub\n")
    }
    :number(is_on) => {
      broker.set_numbering(sender, is_on)
      reply("+number\n")
    }
    :publish(topic, line) => {
      receipt = broker.publish(topic, line, now)
      reply("+pub {receipt.accepted} {receipt.skipped}\n")
    }
    :ask(ring, question) => {
      // An answer's lines might not fit a ring's size limit.
      if broker.name_at(sender) is not none { fail :not_for_rings }
      if is_busy { fail :busy }
      :question(broker.snapshot(ring, question, now))
    }
  }
}

fn reply(text: Str) -> Response { :reply(copy text.bytes) }
