// Chooses which ring's datagram is sent next, and says when one will be due.
import ./broker { Broker, Client, Outgoing }
import ./ring
import ./tally
import ./turns { Load }

// Filling a datagram with the shortest messages takes up to a third of this.
const time_to_fill = 500us

pub type Dispatcher {
  next_in_line: Size = 0,  // where the search for a ring that's awake begins
}

pub fn Dispatcher.new() -> Dispatcher { Dispatcher {} }

data Deadline { position: Size, time: MonotonicTime, rings_due: Size = 0 }

spec fn is_due_at<Address: Key + Plain>(
  broker: Broker<Address>,
  position: Int,
  now: MonotonicTime,
) -> Bool {
  0 <= position < broker.clients.size
    and broker.clients.value_at(position).ring.deadline is some(time)
    and time <= now + broker.margin
}

// Says that the count tells whether one ring before `end` is due, and whether two are.
spec fn has_counted_due<Address: Key + Plain>(
  broker: Broker<Address>,
  count: Int,
  end: Int,
  now: MonotonicTime,
) -> Bool {
  every a in 0..end {
    if is_due_at(broker, a, now) {
      count >= 1 and every b in 0..a { count >= 2 or not is_due_at(broker, b, now) }
    }
  }
}

// The earliest deadline of any ring. This runs for each datagram, so it counts the rings that are
// due in the same pass.
fn next_deadline<Address: Key + Plain>(broker: Broker<Address>, now: MonotonicTime) -> Deadline? {
  claim if result is some(first) {
    first.position < broker.clients.size
      and broker.clients.value_at(first.position).ring.deadline == first.time
  }

  claim every _, client in broker.clients {
    if client.ring.deadline is some(time) { result is some(first) and first.time <= time }
  }

  claim if result is some(first) {
    has_counted_due(broker, first.rings_due, broker.clients.size, now)
  }

  horizon = now + broker.margin
  var next: Deadline? = none, rings_due: Size = 0
  for position in 0..broker.clients.size {
    invariant has_counted_due(broker, rings_due, position, now)

    time = broker.clients.value_at(position).ring.deadline else continue
    if time <= horizon { rings_due += 1 }
    if next is some(earlier) and earlier.time <= time { continue }
    next = Deadline { position, time }
  }

  Deadline { ..try next, rings_due }
}

// Returns none if nothing is waiting.
pub fn time_until_due<Address: Key + Plain>(
  broker: Broker<Address>,
  now: MonotonicTime,
) -> Duration? {
  // Sleeping for this long oversleeps no deadline.
  claim every _, client in broker.clients {
    every _, backlog in client.ring.backlogs {
      result is some(wait) and wait <= max(backlog.deadline - now - broker.margin, 0s)
    }
  }

  max((try next_deadline(broker, now)).time - now - broker.margin, 0s)
}

// Returns none if nothing is due. Otherwise it counts each backlog that falls due by the earliest
// deadline.
pub fn load<Address: Key + Plain>(broker: Broker<Address>, now: MonotonicTime) -> Load? {
  claim (result is not none)
    == any _, client in broker.clients { client.ring.is_due_by(now + broker.margin) }

  deadline = (try next_deadline(broker, now)).time
  if deadline > now + broker.margin { return none }

  var messages = i128(0)
  for _, client in broker.clients {
    for _, backlog in client.ring.backlogs {
      if backlog.deadline <= deadline + broker.margin { messages += backlog.messages.size }
    }
  }

  Load { time_left: deadline - now, reserve: broker.margin / 3, messages }
}

fn first_awake<Address: Key + Plain>(broker: Broker<Address>, from: Size) -> Size? {
  claim if result is some(position) {
    position < broker.clients.size and broker.clients.value_at(position).ring.is_awake
  } else {
    every position in from..broker.clients.size {
      not broker.clients.value_at(position).ring.is_awake
    }
  }

  for position in from..broker.clients.size {
    if broker.clients.value_at(position).ring.is_awake { return position }
  }

  none
}

// Goes round the rings that are awake, so that a long burst doesn't hold up a short one. Any burst
// still pauses for as long as other rings have something due.
fn Dispatcher.next_awake<Address: Key + Plain>(edit self, broker: Broker<Address>) -> Size? {
  claim if result is some(position) {
    position < broker.clients.size and broker.clients.value_at(position).ring.is_awake
  } else {
    every _, client in broker.clients { not client.ring.is_awake }
  }

  position = try (first_awake(broker, @next_in_line) else first_awake(broker, 0))
  @next_in_line = position + 1
  position
}

// Whether filling a datagram for each ring that's due might make one of them late, other than the
// first.
fn is_short_of_time<Address: Key + Plain>(
  broker: Broker<Address>,
  first: Deadline,
  now: MonotonicTime,
) -> Bool {
  claim if result {
    any at in 0..broker.clients.size { at != first.position and is_due_at(broker, at, now) }
  }

  claim every at in 0..broker.clients.size {
    if at != first.position and broker.clients.value_at(at).ring.deadline is some(time) {
      result or first.rings_due <= 1 or time < first.time or time > now - 1ms
    }
  }

  end = now + min(time_to_fill * (first.rings_due - 1) - tally.resolution, broker.margin)
  if first.rings_due <= 1 or first.time > end { return false }
  for at in 0..broker.clients.size {
    deadline = broker.clients.value_at(at).ring.deadline else continue
    if at != first.position and deadline <= end { return true }
  }

  false
}

// Returns the most urgent datagram that's due, or else one from a burst that's under way. So a
// message that can wait holds up one that can't for a datagram at most.
pub fn Dispatcher.take_datagram<Address: Key + Plain>(
  edit self,
  edit broker: Broker<Address>,
  now: MonotonicTime,
) -> Outgoing<Address>? {
  claim (result is not none) == any _, client in old broker.clients {
    client.ring.is_awake or client.ring.is_due_by(now + broker.margin)
  }

  // Whatever is due, in any ring, nothing with a later deadline goes ahead of it.
  claim every _, client in old broker.clients {
    every _, backlog in client.ring.backlogs {
      if backlog.deadline <= now + broker.margin {
        result is some(outgoing) and outgoing.datagram.deadline <= backlog.deadline
      }
    }
  }

  claim if result is some(outgoing) {
    outgoing.is_due == (outgoing.datagram.deadline <= now + broker.margin)
  }

  // The ring at the datagram's address was awake or had something due, and no other is touched.
  claim every name, before in old broker.clients {
    broker.clients.get(name) is some(after)
      and if result is some(outgoing) and outgoing.address == before.address {
        outgoing.ring == name
          and (before.ring.is_awake or before.ring.is_due_by(now + broker.margin))
          and identical(after, Client { ..before, ring: after.ring })
          and ring.has_sent(outgoing.datagram, now + broker.margin, before.ring, after.ring)
      } else {
        identical(after, before)
      }
  }

  // A datagram is full, unless another ring has something due.
  claim if result is some(outgoing) and broker.clients.get(outgoing.ring) is some(after) {
    ring.is_full(outgoing.datagram, after.ring)
      or (ring.leaves_what_can_wait(outgoing.datagram, after.ring)
        and any name, other in old broker.clients {
          name != outgoing.ring and other.ring.is_due_by(now + broker.margin)
        })
  }

  // It's brief if another ring is already late.
  claim every name, other in old broker.clients {
    if result is some(outgoing) and name != outgoing.ring and other.ring.is_due_by(now - 1ms) {
      ring.is_brief(outgoing.datagram)
    }
  }

  claim broker.clients.size == old broker.clients.size and broker.margin == old broker.margin
  claim if result is some(outgoing) {
    broker.clients.get(outgoing.ring)?.address == outgoing.address
  }

  next = try next_deadline(broker, now)
  is_due = next.time <= now + broker.margin
  position = if is_due { next.position } else { try @next_awake(broker) }
  is_hurried = is_short_of_time(broker, next, now)
  broker.take_from(position, now, is_hurried)
}
