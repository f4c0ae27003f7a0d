// Chooses which ring's datagram is sent next, and says when one will be due.
import ./broker { Broker, Client, Outgoing }
import ./hurry
import ./ring

pub type Dispatcher {
  next_in_line: Size = 0,  // where the search for a ring that's awake begins
}

pub fn Dispatcher.new() -> Dispatcher { Dispatcher {} }

fn next_deadline<Address: Key + Plain>(broker: Broker<Address>) -> MonotonicTime? {
  claim if result is some(next) {
    any _, client in broker.clients { client.ring.deadline == next }
  }

  claim every _, client in broker.clients {
    if client.ring.deadline is some(time) { result is some(next) and next <= time }
  }

  var next: MonotonicTime? = none
  for _, client in broker.clients {
    if client.ring.deadline is some(time) { next = min(next else time, time) }
  }

  next
}

// Returns none if nothing is waiting.
pub fn time_until_due<Address: Key + Plain>(
  broker: Broker<Address>,
  now: MonotonicTime,
) -> Duration? {
  // Sleeping for this long oversleeps no deadline.
  claim every _, client in broker.clients {
    every _, backlog in client.ring.backlogs {
      result is some(wait) and wait <= max(backlog.deadline - now - broker.margin, 0s)
    }
  }

  max((try next_deadline(broker)) - now - broker.margin, 0s)
}

pub fn is_anything_due<Address: Key + Plain>(broker: Broker<Address>, now: MonotonicTime) -> Bool {
  next_deadline(broker) is some(deadline) and deadline <= now + broker.margin
}

// What the broker has to send soon, once something is due.
pub data Workload {
  time_left: Duration,  // until the earliest deadline
  messages: i128,       // of each backlog that's due by then, so no fewer than it needs datagrams
}

// Returns none if nothing is due.
pub fn workload<Address: Key + Plain>(broker: Broker<Address>, now: MonotonicTime) -> Workload? {
  claim (result is not none)
    == any _, client in broker.clients { client.ring.is_due_by(now + broker.margin) }

  deadline = try next_deadline(broker)
  if deadline > now + broker.margin { return none }

  var messages = i128(0)
  for _, client in broker.clients {
    for _, backlog in client.ring.backlogs {
      if backlog.deadline <= deadline + broker.margin { messages += backlog.messages.size }
    }
  }

  Workload { time_left: deadline - now, messages }
}

data Urgent { position: Size, deadline: MonotonicTime }

// The rings that have messages waiting.
data Survey {
  first: Urgent,                    // the one with the earliest deadline
  second_deadline: MonotonicTime?,  // the earliest of any other
  rings_due: Size,
}

// Says that those are the first two deadlines of the rings before `end`.
spec fn are_most_urgent<Address: Key + Plain>(
  first: Urgent?,
  second: MonotonicTime?,
  broker: Broker<Address>,
  end: Int,
) -> Bool {
  clients = broker.clients
  if end > clients.size { return false }
  best = first
    else return second is none and every at in 0..end { clients.value_at(at).ring.deadline is none }
  best.position < end
    and clients.value_at(best.position).ring.deadline == best.deadline
    and (every at in 0..end {
      if at != best.position and clients.value_at(at).ring.deadline is some(time) {
        second is some(next) and best.deadline <= next <= time
      }
    })
    and (second is none or any at in 0..end {
      at != best.position and clients.value_at(at).ring.deadline == second
    })
}

// Returns none if nothing is waiting. This runs for each datagram, so it makes only one pass.
fn survey<Address: Key + Plain>(broker: Broker<Address>, horizon: MonotonicTime) -> Survey? {
  claim are_most_urgent(result?.first, result?.second_deadline, broker, broker.clients.size)
  claim if result is some(found) {
    (found.rings_due >= 1) == (found.first.deadline <= horizon)
      and (found.rings_due >= 2) == (found.second_deadline is some(time) and time <= horizon)
  }

  var first: Urgent? = none, second_deadline: MonotonicTime? = none, rings_due: Size = 0
  for position in 0..broker.clients.size {
    invariant are_most_urgent(first, second_deadline, broker, position)

    // The count reaches 1 when the first deadline is due, and 2 when the second is.
    invariant (rings_due >= 1) == (first is some(best) and best.deadline <= horizon)
    invariant (rings_due >= 2) == (second_deadline is some(time) and time <= horizon)

    deadline = broker.clients.value_at(position).ring.deadline else continue
    if deadline <= horizon { rings_due += 1 }
    if second_deadline is some(second) and second <= deadline { continue }
    if first is some(best) and best.deadline <= deadline {
      second_deadline = deadline
    } else {
      second_deadline = first?.deadline
      first = Urgent { position, deadline }
    }
  }

  Survey { first: try first, second_deadline, rings_due }
}

// A hurry is for the other rings that are due. At worst, the most urgent of them goes last.
fn Survey.needs_hurry(self, now: MonotonicTime) -> Bool {
  deadline = @second_deadline else return false
  @rings_due >= 2 and hurry.is_needed(datagrams_ahead: @rings_due - 1, deadline, now)
}

fn first_awake<Address: Key + Plain>(broker: Broker<Address>, from: Size) -> Size? {
  claim if result is some(position) {
    position < broker.clients.size and broker.clients.value_at(position).ring.is_awake
  } else {
    every position in from..broker.clients.size {
      not broker.clients.value_at(position).ring.is_awake
    }
  }

  for position in from..broker.clients.size {
    if broker.clients.value_at(position).ring.is_awake { return position }
  }

  none
}

// Goes round the rings that are awake, so that a long burst doesn't hold up a short one. Any burst
// still pauses for as long as other rings have something due.
fn Dispatcher.next_awake<Address: Key + Plain>(edit self, broker: Broker<Address>) -> Size? {
  claim if result is some(position) {
    position < broker.clients.size and broker.clients.value_at(position).ring.is_awake
  } else {
    every _, client in broker.clients { not client.ring.is_awake }
  }

  position = try (first_awake(broker, @next_in_line) else first_awake(broker, 0))
  @next_in_line = position + 1
  position
}

// Returns the most urgent datagram that's due, or else one from a burst that's under way. So a
// message that can wait holds up one that can't for a datagram at most.
pub fn Dispatcher.take_datagram<Address: Key + Plain>(
  edit self,
  edit broker: Broker<Address>,
  now: MonotonicTime,
) -> Outgoing<Address>? {
  claim (result is not none) == any _, client in old broker.clients {
    client.ring.is_awake or client.ring.is_due_by(now + broker.margin)
  }

  // Whatever is due, in any ring, nothing with a later deadline goes ahead of it.
  claim every _, client in old broker.clients {
    every _, backlog in client.ring.backlogs {
      if backlog.deadline <= now + broker.margin {
        result is some(outgoing) and outgoing.datagram.deadline <= backlog.deadline
      }
    }
  }

  claim if result is some(outgoing) {
    outgoing.is_due == (outgoing.datagram.deadline <= now + broker.margin)
  }

  // The ring at the datagram's address was awake or had something due, and no other is touched.
  claim every name, before in old broker.clients {
    broker.clients.get(name) is some(after)
      and if result is some(outgoing) and outgoing.address == before.address {
        outgoing.ring == name
          and (before.ring.is_awake or before.ring.is_due_by(now + broker.margin))
          and identical(after, Client { ..before, ring: after.ring })
          and ring.has_sent(outgoing.datagram, now + broker.margin, before.ring, after.ring)
      } else {
        identical(after, before)
      }
  }

  // A datagram is full, unless another ring has something due.
  claim if result is some(outgoing) and broker.clients.get(outgoing.ring) is some(after) {
    ring.is_full(outgoing.datagram, after.ring)
      or (hurry.leaves_only_what_can_wait(outgoing.datagram, after.ring)
        and any name, other in old broker.clients {
          name != outgoing.ring and other.ring.is_due_by(now + broker.margin)
        })
  }

  // It's filled in a hurry if another ring is already late.
  claim every name, other in old broker.clients {
    if result is some(outgoing) and name != outgoing.ring and other.ring.is_due_by(now - 1ms) {
      hurry.takes_only_what_is_urgent(outgoing.datagram)
    }
  }

  claim broker.clients.size == old broker.clients.size and broker.margin == old broker.margin
  claim if result is some(outgoing) {
    broker.clients.get(outgoing.ring)?.address == outgoing.address
  }

  waiting = try survey(broker, now + broker.margin)
  position = if waiting.rings_due > 0 { waiting.first.position } else { try @next_awake(broker) }
  broker.take_from(position, now, is_hurried: waiting.needs_hurry(now))
}
