// One ring's subscriptions and waiting messages, and the rule for when to wake it.
import ./backlog { Backlog, Message }
import ./hurry
import ./numbering { Number }
import ./protocol { Refusal }
import ./terms { Line, Name, SizeLimit, Terms }

pub const max_subscriptions = 32

pub type Ring {
  pub readonly size_limit: SizeLimit,
  pub readonly subscriptions: Map<Name, Terms>,
  pub readonly backlogs: Map<Name, Backlog>,
  pub readonly deadline: MonotonicTime?,
  pub readonly is_awake: Bool,               // whether a burst is under way
  pub readonly next_number: Number? = none,  // its next datagram's, if numbering is on
}
  claim @subscriptions.size <= max_subscriptions

  // Whatever is waiting has a subscription, and a deadline within that subscription's limit. It
  // fits a datagram, beside any number.
  claim every topic, backlog in @backlogs {
    @subscriptions.get(topic) is some(terms) and every message in backlog.messages.items() {
      message.deadline <= message.since + terms.limit
        and message.line.size <= room_for_messages(@size_limit, @next_number)
    }
  }

  claim is_earliest(@deadline, @backlogs)
  claim @is_awake == any _, backlog in @backlogs { backlog.leaving > 0 }

fn room_for_messages(size_limit: SizeLimit, number: Number?) -> Int {
  if number is none { size_limit } else { size_limit - numbering.line_size }
}

spec fn is_earliest(deadline: MonotonicTime?, backlogs: Map<Name, Backlog>) -> Bool {
  earliest = deadline else return backlogs.is_empty()
  (every _, backlog in backlogs { earliest <= backlog.deadline })
    and (any _, backlog in backlogs { earliest == backlog.deadline })
}

fn earliest_deadline(backlogs: Map<Name, Backlog>) -> MonotonicTime? {
  claim is_earliest(result, backlogs)

  backlogs.map((_, backlog) => backlog.deadline).min()
}

fn are_any_leaving(backlogs: Map<Name, Backlog>) -> Bool {
  backlogs.any((_, backlog) => backlog.leaving > 0)
}

// Says that the two rings have the same messages waiting, and deadlines, on every other topic.
pub spec fn differ_only_on(topic: Name, a: Ring, b: Ring) -> Bool {
  a.size_limit == b.size_limit and a.next_number == b.next_number and every other: Name {
    other == topic
      or (identical(a.backlogs.get(other), b.backlogs.get(other))
        and a.subscriptions.get(other) == b.subscriptions.get(other))
  }
}

pub fn Ring.new(size_limit: SizeLimit) -> Ring {
  Ring { size_limit, subscriptions: Map(), backlogs: Map(), deadline: none, is_awake: false }
}

// Says that only the topic's terms have changed, which may bring its deadline forward.
pub spec fn has_new_terms(topic: Name, terms: Terms, was: Ring, ring: Ring) -> Bool {
  ring.subscriptions.get(topic) == terms
    and differ_only_on(topic, ring, was)
    and if was.backlogs.get(topic) is some(before) {
      ring.backlogs.get(topic) is some(after) and backlog.has_tightened(terms.limit, before, after)
    } else {
      not ring.backlogs.has(topic)
    }
}

// Adds a subscription, or changes its terms.
pub fn Ring.subscribe(edit self, topic: Name, terms: Terms) fails Refusal {
  claim fails
    == (old @subscriptions.size == max_subscriptions and not (old @subscriptions).has(topic))
  claim if fails { identical(self, old self) } else { has_new_terms(topic, terms, old self, self) }

  if @subscriptions.size >= max_subscriptions and not @subscriptions.has(topic) {
    fail :too_many_topics
  }

  @subscriptions[topic] = terms
  if edit @backlogs.get(topic) is some(backlog) { backlog.tighten(terms.limit) }
  @deadline = earliest_deadline(@backlogs)
}

// Also drops what's waiting on the topic, so that it can't wake the ring.
pub fn Ring.unsubscribe(edit self, topic: Name) {
  claim not @subscriptions.has(topic) and differ_only_on(topic, self, old self)

  @subscriptions.swap_remove(topic)
  @backlogs.swap_remove(topic)
  @deadline = earliest_deadline(@backlogs)
  @is_awake = are_any_leaving(@backlogs)
}

pub spec fn Ring.has_room_for_numbers(self) -> Bool {
  every _, backlog in @backlogs {
    every message in backlog.messages.items() { "#001\n".size + message.line.size <= @size_limit }
  }
}

// Says that only the numbering has changed, so the same messages are due at the same times.
pub spec fn has_set_numbering(is_on: Bool, was: Ring, ring: Ring) -> Bool {
  numbering.is_set(is_on, was.next_number, ring.next_number)
    and ring.size_limit == was.size_limit
    and identical(ring.subscriptions, was.subscriptions)
    and identical(ring.backlogs, was.backlogs)
    and ring.deadline == was.deadline
    and ring.is_awake == was.is_awake
}

// Fails if a waiting message leaves no room for a number, since it could then never be sent.
pub fn Ring.set_numbering(edit self, is_on: Bool) fails Refusal {
  claim succeeds == (not is_on or (old self).has_room_for_numbers())
  claim if fails { identical(self, old self) } else { has_set_numbering(is_on, old self, self) }

  if not is_on {
    @next_number = none
  } else if @next_number is none {
    room = room_for_messages(@size_limit, numbering.first)
    if @backlogs.any((_, backlog) => backlog.messages.any(message => message.line.size > room)) {
      fail :too_large
    }

    @next_number = numbering.first
  }
}

pub spec fn Ring.can_hold(self, topic: Name, line: Line) -> Bool {
  terms = @subscriptions.get(topic) else return false
  fits = numbering.heading(@next_number).size + line.size <= @size_limit
  backlog = @backlogs.get(topic) else return fits
  fits and backlog.has_room(line, terms.keep)
}

// Says that the line is the topic's newest, and that its wait began now unless it replaced another.
spec fn ends_with(topic: Name, line: Line, now: MonotonicTime, was: Ring, ring: Ring) -> Bool {
  newest = ring.waiting_on(topic).last() else return false
  newest.line == line
    and if was.subscriptions.get(topic)?.keep == :latest {
      newest.since == (was.waiting_on(topic).first()?.since else now)
    } else {
      newest.since == now
    }
}

// Says that the line has joined or replaced what's waiting on its topic, and nothing else has
// changed.
pub spec fn has_added(topic: Name, line: Line, now: MonotonicTime, was: Ring, ring: Ring) -> Bool {
  identical(ring.subscriptions, was.subscriptions)
    and differ_only_on(topic, ring, was)
    and ends_with(topic, line, now, was, ring)
    and ring.backlogs.get(topic) is some(after)
    and ring.subscriptions.get(topic) is some(terms)
    and if was.backlogs.get(topic) is some(before) {
      backlog.has_added(Message(line, now, terms.limit), terms.keep, before, after)
    } else {
      after.messages.items() == [Message(line, now, terms.limit)] and after.leaving == 0
    }
}

pub type Outcome = accepted | not_subscribed | too_large | no_room

// Holds a message that was published at `now`, until the ring's next burst.
pub fn Ring.offer(edit self, topic: Name, line: Line, now: MonotonicTime) -> Outcome {
  claim (result == :accepted) == (old self).can_hold(topic, line)
  claim if result == :accepted {
    has_added(topic, line, now, old self, self)
  } else {
    identical(self, old self)
  }

  terms = @subscriptions.get(topic) else return :not_subscribed
  if line.size > room_for_messages(@size_limit, @next_number) { return :too_large }
  if edit @backlogs.get(topic) is some(backlog) {
    if not backlog.has_room(line, terms.keep) { return :no_room }
    backlog.add(Message(line, now, terms.limit), terms.keep)
  } else {
    @backlogs[topic] = Backlog(Message(line, now, terms.limit))
    @deadline = earliest_deadline(@backlogs)
  }

  :accepted
}

pub spec data Entry { topic: Name, message: Message }

pub data Datagram {
  bytes: List<u8>,
  topic: Name,              // that of its first message, which is the most urgent
  deadline: MonotonicTime,  // that message's too
  begins_burst: Bool,
  message_count: Size,
  entries: ProofOnly<List<Entry>>,
}

pub spec fn Ring.waiting_on(self, topic: Name) -> [Message] {
  backlog = @backlogs.get(topic) else return []
  backlog.messages.items()
}

pub spec fn Ring.waiting_count(self) -> Int {
  @backlogs.values().sum(backlog => backlog.messages.size)
}

// How many of the topic's messages are left for a later burst.
spec fn Ring.staying_on(self, topic: Name) -> Int {
  backlog = @backlogs.get(topic) else return 0
  backlog.messages.size - backlog.leaving
}

pub spec fn Ring.is_due_by(self, horizon: MonotonicTime) -> Bool {
  any _, backlog in @backlogs { backlog.deadline <= horizon }
}

// Says that each topic has given up its oldest messages, which are those entries, and no others.
spec fn has_given(entries: [Entry], was: Ring, ring: Ring) -> Bool {
  ring.size_limit == was.size_limit
    and identical(ring.subscriptions, was.subscriptions)
    and every topic: Name {
      was.waiting_on(topic)
        == entries.filter(entry => entry.topic == topic).map(entry => entry.message)
          + ring.waiting_on(topic)
    }
}

// Says that the burst is over, or that its most urgent message wouldn't have fitted.
pub spec fn is_full(datagram: Datagram, ring: Ring) -> Bool {
  not ring.is_awake or any _, next in ring.backlogs {
    next.leaving > 0
      and datagram.bytes.size + next.messages.items()[0].line.size > ring.size_limit
      and every _, other in ring.backlogs { other.leaving == 0 or next.deadline <= other.deadline }
  }
}

spec fn has_topic(entries: [Entry], from: Int, to: Int, topic: Name) -> Bool {
  any at in 0..entries.size { from <= at < to and entries[at].topic == topic }
}

// Says that each entry was as urgent as the oldest message that any other topic still had to send,
// whether that comes later in the datagram or later in the burst.
spec fn is_most_urgent_first(entries: [Entry], ring: Ring) -> Bool {
  every at, entry in entries {
    (every later in at..entries.size {
      has_topic(entries, at, later, entries[later].topic)
        or entry.message.deadline <= entries[later].message.deadline
    })
      and every topic, backlog in ring.backlogs {
        backlog.leaving == 0
          or has_topic(entries, at, entries.size, topic)
          or entry.message.deadline <= backlog.deadline
      }
  }
}

// Says that the datagram is made of any number that the ring was owed, and then whole messages that
// were waiting, and no longer are.
spec fn is_packed(datagram: Datagram, was: Ring, ring: Ring) -> Bool {
  has_given(datagram.entries, was, ring)
    and datagram.bytes
      == numbering.heading(was.next_number) + datagram.entries.flat_map(entry => entry.message.line)
    and 0 < datagram.bytes.size <= was.size_limit
    and datagram.entries.first()?.topic == datagram.topic
    and datagram.entries.first()?.message.deadline == datagram.deadline
    and datagram.message_count == datagram.entries.size
    and ring.waiting_count() == was.waiting_count() - datagram.message_count
    and is_most_urgent_first(datagram.entries, ring)
}

// Says that the datagram is full, or in a hurry that it ends where the urgent messages do.
spec fn ends_where_it_should(datagram: Datagram, is_hurried: Bool, ring: Ring) -> Bool {
  if is_hurried {
    hurry.takes_only_what_is_urgent(datagram)
      and (is_full(datagram, ring) or hurry.leaves_only_what_can_wait(datagram, ring))
  } else {
    is_full(datagram, ring)
  }
}

// Also says that if any message was due, all the rest are now leaving. Otherwise no more and no
// fewer are staying behind.
pub spec fn has_sent(datagram: Datagram, horizon: MonotonicTime, was: Ring, ring: Ring) -> Bool {
  is_packed(datagram, was, ring)
    and numbering.has_advanced(was.next_number, ring.next_number)
    and datagram.begins_burst == not was.is_awake
    and every topic: Name {
      ring.staying_on(topic) == if was.is_due_by(horizon) { 0 } else { was.staying_on(topic) }
    }
}

// Has everything that's waiting join the burst.
fn Ring.wake(edit self) {
  claim @size_limit == old @size_limit and identical(@subscriptions, old @subscriptions)
  claim @deadline == old @deadline and @next_number == old @next_number
  claim every topic: Name {
    @waiting_on(topic) == (old self).waiting_on(topic) and @staying_on(topic) == 0
  }

  claim every _, backlog in @backlogs { backlog.leaving > 0 }
  claim @waiting_count() == (old self).waiting_count()

  for at in 0..@backlogs.size {
    invariant @backlogs.size == old @backlogs.size
    invariant every i in 0..@backlogs.size {
      @backlogs.key_at(i) == (old @backlogs).key_at(i)
        and identical(@backlogs.value_at(i).messages, (old @backlogs).value_at(i).messages)
        and (i >= at or @backlogs.value_at(i).leaving == @backlogs.value_at(i).messages.size)
    }

    @backlogs.value_at(at).join_burst()
  }

  @is_awake = are_any_leaving(@backlogs)
}

// Returns the position of the backlog that has the burst's most urgent message.
fn Ring.next_to_leave(self) -> Size? {
  claim (result is not none) == @is_awake
  claim if result is some(at) {
    at < @backlogs.size and @backlogs.value_at(at).leaving > 0 and every _, other in @backlogs {
      other.leaving == 0 or @backlogs.value_at(at).deadline <= other.deadline
    }
  }

  var next: Size? = none
  for at in 0..@backlogs.size {
    invariant every i in 0..at {
      @backlogs.value_at(i).leaving == 0
        or (next is some(best)
          and @backlogs.value_at(best).deadline <= @backlogs.value_at(i).deadline)
    }

    backlog = @backlogs.value_at(at)
    if backlog.leaving == 0 { continue }
    if next is some(other) and @backlogs.value_at(other).deadline <= backlog.deadline { continue }
    next = at
  }

  next
}

fn Ring.drop_first(edit self, position: Size) {
  proved require position < @backlogs.size and @backlogs.value_at(position).leaving > 0
  claim @size_limit == old @size_limit and identical(@subscriptions, old @subscriptions)
  claim @next_number == old @next_number and @waiting_count() == (old self).waiting_count() - 1
  claim every topic: Name {
    before = (old self).waiting_on(topic)
    @staying_on(topic) == (old self).staying_on(topic)
      and @waiting_on(topic)
        == if topic == (old @backlogs).key_at(position) { before[1..] } else { before }
  }

  if @backlogs.value_at(position).messages.size > 1 {
    @backlogs.value_at(position).drop_first()
  } else {
    @backlogs.swap_remove(copy @backlogs.key_at(position))
  }

  @deadline = earliest_deadline(@backlogs)
  @is_awake = are_any_leaving(@backlogs)
}

// Returns the next datagram of a burst. One begins if any deadline comes by `horizon`, and is over
// when all that was waiting then has gone. What comes meanwhile stays unless something is due, or
// a steady stream could keep the ring awake.
pub fn Ring.take_datagram(edit self, horizon: MonotonicTime, is_hurried: Bool) -> Datagram? {
  claim (result is not none) == (old @is_awake or (old self).is_due_by(horizon))
  claim if result is some(datagram) {
    has_sent(datagram, horizon, old self, self) and ends_where_it_should(datagram, is_hurried, self)
  } else {
    identical(self, old self)
  }

  // It begins with the ring's most urgent message if that's due, and otherwise with one that isn't.
  claim if result is some(datagram) {
    if (old self).is_due_by(horizon) {
      datagram.deadline == old @deadline
    } else {
      datagram.deadline > horizon
    }
  }

  begins_burst = not @is_awake
  if (try @deadline) <= horizon { @wake() }
  datagram = try @fill_datagram(begins_burst, is_hurried)
  @next_number = @next_number.map(numbering.after)
  datagram
}

// Takes the burst's most urgent messages, until the next doesn't fit or a hurry leaves it out.
fn Ring.fill_datagram(edit self, begins_burst: Bool, is_hurried: Bool) -> Datagram? {
  claim if result is none { not @is_awake and identical(self, old self) } else { old @is_awake }
  claim @next_number == old @next_number
  claim every topic: Name { @staying_on(topic) == (old self).staying_on(topic) }
  claim if result is some(datagram) {
    is_packed(datagram, old self, self)
      and ends_where_it_should(datagram, is_hurried, self)
      and datagram.begins_burst == begins_burst
      and (any _, first in old @backlogs { first.deadline == datagram.deadline })
      and every _, other in old @backlogs {
        other.leaving == 0 or datagram.deadline <= other.deadline
      }
  }

  first = try @next_to_leave()
  var datagram = Datagram {
    bytes: numbering.heading(@next_number),
    topic: @backlogs.key_at(first),
    deadline: @backlogs.value_at(first).deadline,
    begins_burst,
    message_count: 0,
    entries: proof_only([]),
  }

  while @next_to_leave() is some(at) {
    decreases @size_limit - datagram.bytes.size  // A loop that never ended would stop every burst.
    invariant has_given(datagram.entries, old self, self)
    invariant datagram.bytes
      == numbering.heading(@next_number) + datagram.entries.flat_map(entry => entry.message.line)
    invariant datagram.message_count <= datagram.bytes.size <= @size_limit
    invariant datagram.message_count == datagram.entries.size
    invariant @waiting_count() == (old self).waiting_count() - datagram.message_count
    invariant not is_hurried or hurry.takes_only_what_is_urgent(datagram)
    invariant is_most_urgent_first(datagram.entries, self)
    invariant every topic: Name { @staying_on(topic) == (old self).staying_on(topic) }
    invariant if datagram.entries.is_empty() {
      identical(self, old self)
    } else {
      datagram.bytes.size > 0
        and datagram.entries[0].topic == datagram.topic
        and datagram.entries[0].message.deadline == datagram.deadline
    }

    message = @backlogs.value_at(at).messages[0]
    if datagram.bytes.size + message.line.size > @size_limit { break }
    if is_hurried and hurry.leaves_out(message, datagram) { break }
    datagram.bytes.extend(message.line)
    datagram.message_count += 1
    datagram.entries =
      proof_only(datagram.entries + [Entry { topic: @backlogs.key_at(at), message }])
    @drop_first(at)
  }

  datagram
}
