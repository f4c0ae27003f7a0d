// Keeps the rings, and where each one is. dispatch.stet chooses which of them is sent to next.
import ./causes { Causes }
import ./history { Arrival, History }
import ./protocol { Question, Refusal }
import ./answers { Snapshot }
import ./ring { Datagram, Outcome, Ring }
import ./tally { Tally }
import ./terms { Line, Margin, Name, SizeLimit, Terms }

pub const max_rings = 256

pub data Client<Address> {
  address: Address,
  ring: Ring,
  history: History,
  tally: Tally = Tally {},
  causes: Causes = Causes(),  // since the ring's subscriptions last changed
}

// Says that the ring added the message if it could hold it, and otherwise is as it was.
pub spec fn was_offered<Address: Key + Plain>(
  topic: Name,
  line: Line,
  now: MonotonicTime,
  before: Client<Address>,
  after: Client<Address>,
) -> Bool {
  after.address == before.address
    and after.tally == before.tally
    and identical(after.causes, before.causes)
    and if before.ring.can_hold(topic, line) {
      ring.has_added(topic, line, now, before.ring, after.ring)
    } else {
      identical(after.ring, before.ring)
    }
}

// Says that the count of real bursts has begun again if any subscription changed, and only then.
pub spec fn counts_from_last_change<Address: Key + Plain>(
  before: Client<Address>,
  after: Client<Address>,
) -> Bool {
  if after.ring.subscriptions == before.ring.subscriptions {
    identical(after.causes, before.causes)
  } else {
    after.causes.bursts.is_empty()
  }
}

fn Client.offer(edit self, topic: Name, line: Line, now: MonotonicTime) -> Outcome {
  outcome = @ring.offer(topic, line, now)

  // A message that found no room is replayed too, since under other limits it might have.
  if outcome is :accepted | :no_room {
    @history.record(Arrival { topic, size: u16(line.size), time: now })
  }

  outcome
}

// `Address` is a net.Peer, except in tests.
pub type Broker<Address: Key + Plain> {
  pub readonly margin: Margin,
  pub readonly clients: Map<Name, Client<Address>>,
}
  claim @clients.size <= max_rings

  // An address has one ring, and so one size limit.
  claim every a, first in @clients {
    every b, second in @clients { a == b or first.address != second.address }
  }

pub fn Broker.new<Address: Key + Plain>(margin: Margin) -> Broker<Address> {
  Broker { margin, clients: Map() }
}

pub spec fn Broker.has_ring_at(self, address: Address) -> Bool {
  any _, client in @clients { client.address == address }
}

// Says that the two brokers differ in nothing but the ring with that name.
pub spec fn differ_only_in<Address: Key + Plain>(
  name: Name,
  a: Broker<Address>,
  b: Broker<Address>,
) -> Bool {
  a.margin == b.margin and every other: Name {
    other == name or identical(a.clients.get(other), b.clients.get(other))
  }
}

pub fn Broker.name_at(self, address: Address) -> Name? {
  claim if result is some(name) {
    @clients.get(name) is some(client) and client.address == address
  } else {
    every _, client in @clients { client.address != address }
  }

  for name, client in @clients {
    if client.address == address { return name }
  }

  none
}

// Adds a ring, or moves one that's known to a new address.
pub fn Broker.register(edit self, address: Address, name: Name, size_limit: SizeLimit)
    fails Refusal {
  claim succeeds
    == ((every other, client in old @clients { other == name or client.address != address })
      and if (old @clients).get(name) is some(before) {
        before.ring.size_limit == size_limit
      } else {
        old @clients.size < max_rings
      })

  claim if fails { identical(self, old self) } else { differ_only_in(name, self, old self) }

  // A known ring keeps everything but its address, and a new one has nothing waiting and no
  // numbers.
  claim if succeeds {
    @clients.get(name) is some(after)
      and after.address == address
      and after.ring.size_limit == size_limit
      and if (old @clients).get(name) is some(before) {
        identical(after, Client { ..before, address })
      } else {
        after.ring.subscriptions.is_empty()
          and after.ring.backlogs.is_empty()
          and after.ring.next_number is none
          and after.causes.bursts.is_empty()
      }
  }

  if @name_at(address) is some(holder) and holder != name { fail :address_in_use }
  if edit @clients.get(name) is some(client) {
    // What's waiting might not fit another size.
    if client.ring.size_limit != size_limit { fail :size_differs }
    client.address = address
  } else {
    if @clients.size >= max_rings { fail :too_many_rings }
    @clients[name] = Client { address, ring: Ring(size_limit), history: History() }
  }
}

pub fn Broker.forget(edit self, name: Name) {
  claim not @clients.has(name) and differ_only_in(name, self, old self)

  @clients.swap_remove(name)
}

pub fn Broker.subscribe(edit self, address: Address, topic: Name, terms: Terms) fails Refusal {
  claim succeeds == any _, client in old @clients {
    client.address == address
      and (client.ring.subscriptions.size < ring.max_subscriptions
        or client.ring.subscriptions.has(topic))
  }

  claim if fails { identical(self, old self) }
  claim every name, before in old @clients {
    if succeeds and before.address == address {
      differ_only_in(name, self, old self)
        and @clients.get(name) is some(after)
        and identical(after, Client { ..before, ring: after.ring, causes: after.causes })
        and counts_from_last_change(before, after)
        and ring.has_new_terms(topic, terms, before.ring, after.ring)
    }
  }

  name = @name_at(address) else fail :not_a_ring
  edit client = @clients[name]
  is_change = client.ring.subscriptions.get(topic) != terms
  client.ring.subscribe(topic, terms)
  if is_change { client.causes = Causes() }
}

pub fn Broker.unsubscribe(edit self, address: Address, topic: Name) fails Refusal {
  claim succeeds == (old self).has_ring_at(address)
  claim if fails { identical(self, old self) }
  claim every name, before in old @clients {
    if before.address == address {
      differ_only_in(name, self, old self)
        and @clients.get(name) is some(after)
        and identical(after, Client {
          ..before,
          ring: after.ring,
          history: after.history,
          causes: after.causes,
        })
        and counts_from_last_change(before, after)
        and not after.ring.subscriptions.has(topic)
        and ring.differ_only_on(topic, after.ring, before.ring)
    }
  }

  name = @name_at(address) else fail :not_a_ring
  edit client = @clients[name]
  if client.ring.subscriptions.has(topic) {
    client.causes = Causes()
    client.history.forget(topic)
  }

  client.ring.unsubscribe(topic)
}

pub fn Broker.set_numbering(edit self, address: Address, is_on: Bool) fails Refusal {
  claim succeeds == any _, client in old @clients {
    client.address == address and (not is_on or client.ring.has_room_for_numbers())
  }

  claim if fails { identical(self, old self) }
  claim every name, before in old @clients {
    if succeeds and before.address == address {
      differ_only_in(name, self, old self)
        and @clients.get(name) is some(after)
        and identical(after, Client { ..before, ring: after.ring })
        and ring.has_set_numbering(is_on, before.ring, after.ring)
    }
  }

  name = @name_at(address) else fail :not_a_ring
  @clients[name].ring.set_numbering(is_on)
}

// How many of the rings that subscribe to a topic will get a message, and how many won't.
pub data Receipt { accepted: Size = 0, skipped: Size = 0 }

pub fn Broker.publish(edit self, topic: Name, line: Line, now: MonotonicTime) -> Receipt {
  claim result.accepted + result.skipped <= max_rings

  // Whatever is published, nothing that's already waiting has its deadline moved.
  claim every name, client in old @clients {
    every waiting_topic, before in client.ring.backlogs {
      @clients.get(name)?.ring.backlogs.get(waiting_topic)?.deadline == before.deadline
    }
  }

  // Every subscriber that can hold the message does, and none loses an earlier one unless it asked
  // for only the newest.
  claim every name, before in old @clients {
    @clients.get(name) is some(after) and was_offered(topic, line, now, before, after)
  }

  claim @clients.size == old @clients.size and @margin == old @margin

  var receipt = Receipt {}
  for at in 0..@clients.size {
    invariant receipt.accepted + receipt.skipped <= at
    invariant every i in 0..@clients.size { @clients.key_at(i) == (old @clients).key_at(i) }

    invariant every i in 0..at {
      was_offered(topic, line, now, (old @clients).value_at(i), @clients.value_at(i))
    }

    match @clients.value_at(at).offer(topic, line, now) {
      :accepted => receipt.accepted += 1
      :too_large | :no_room => receipt.skipped += 1
      :not_subscribed => {}
    }
  }

  receipt
}

pub data Outgoing<Address> { ring: Name, address: Address, datagram: Datagram, is_due: Bool }

// Takes the next datagram from the ring at that position, if it's awake or has something due.
pub fn Broker.take_from(
  edit self,
  position: Size,
  now: MonotonicTime,
  is_hurried: Bool,
) -> Outgoing<Address>? {
  proved require position < @clients.size

  horizon = now + @margin
  name = copy @clients.key_at(position)
  edit client = @clients.value_at(position)
  datagram = try client.ring.take_datagram(horizon, is_hurried)
  is_due = datagram.deadline <= horizon
  Outgoing { ring: name, address: client.address, datagram, is_due }
}

pub fn Broker.count(edit self, outgoing: Outgoing<Address>, ended: MonotonicTime, was_sent: Bool) {
  proved require @clients.has(outgoing.ring)
  claim differ_only_in(outgoing.ring, self, old self)
  claim (old @clients).get(outgoing.ring) is some(before)
    and @clients.get(outgoing.ring) is some(after)
    and identical(after, Client { ..before, tally: after.tally, causes: after.causes })
    and tally.has_counted(
      outgoing.datagram.begins_burst,
      ended - outgoing.datagram.deadline >= 1ms,
      not was_sent,
      before.tally,
      after.tally,
    )
    and if outgoing.datagram.begins_burst {
      causes.has_added(outgoing.datagram.topic, before.causes, after.causes)
    } else {
      identical(after.causes, before.causes)
    }

  datagram = outgoing.datagram
  edit client = @clients[outgoing.ring]
  client.tally.add(datagram.begins_burst, ended - datagram.deadline, was_sent)
  if datagram.begins_burst { client.causes.add(datagram.topic) }
}

pub fn Broker.snapshot(self, name: Name, question: Question, now: MonotonicTime) -> Snapshot
    fails Refusal {
  claim succeeds
    == (@clients.get(name) is some(client)
      and every topic in question.topics() { client.ring.subscriptions.has(topic) })

  claim if succeeds {
    @clients.get(name) is some(client)
      and answers.is_true_to(result.coverage, client.history, client.causes, now)
      and result.holds(question, client.ring.subscriptions, client.history, now, @margin)
  }

  client = @clients.get(name) else fail :no_such_ring
  subscriptions = client.ring.subscriptions
  if not question.topics().all(topic => subscriptions.has(topic)) { fail :no_such_topic }
  Snapshot(name, question, subscriptions, client.history, now, @margin, client.tally, client.causes)
}

pub fn Broker.waiting_count(self) -> i128 {
  claim result == @clients.values().sum(client => client.ring.waiting_count())

  var count = i128(0)
  for _, client in @clients {
    for _, backlog in client.ring.backlogs { count += backlog.messages.size }
  }

  count
}
