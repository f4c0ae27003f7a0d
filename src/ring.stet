// One ring's subscriptions and waiting messages, and the rule for when to wake it.
import ./backlog { Backlog }
import ./packing { Line }
import ./protocol { Refusal }
import ./terms { Name, SizeLimit, Terms }

pub const max_subscriptions = 32

pub type Ring {
  pub readonly size_limit: SizeLimit,
  pub readonly subscriptions: Map<Name, Terms>,
  pub readonly backlogs: Map<Name, Backlog>,
  pub readonly deadline: MonotonicTime?,
}
  claim @subscriptions.size <= max_subscriptions

  // Whatever is waiting has a subscription, and a deadline within that subscription's limit.
  claim every topic, backlog in @backlogs {
    @subscriptions.get(topic) is some(terms) and backlog.deadline <= backlog.since + terms.limit
  }

  claim every _, backlog in @backlogs {
    every line in backlog.lines { line.size <= @size_limit }
  }

  claim is_earliest(@deadline, @backlogs)

spec fn is_earliest(deadline: MonotonicTime?, backlogs: Map<Name, Backlog>) -> Bool {
  earliest = deadline else return backlogs.is_empty()
  (every _, backlog in backlogs { earliest <= backlog.deadline })
    and (any _, backlog in backlogs { earliest == backlog.deadline })
}

fn earliest_deadline(backlogs: Map<Name, Backlog>) -> MonotonicTime? {
  claim is_earliest(result, backlogs)

  backlogs.map((_, backlog) => backlog.deadline).min()
}

// Says that the two rings have the same messages waiting, and deadlines, on every other topic.
pub spec fn differ_only_on(topic: Name, a: Ring, b: Ring) -> Bool {
  a.size_limit == b.size_limit and every other: Name {
    other == topic
      or (a.backlogs.get(other) == b.backlogs.get(other)
        and a.subscriptions.get(other) == b.subscriptions.get(other))
  }
}

pub fn Ring.new(size_limit: SizeLimit) -> Ring {
  Ring { size_limit, subscriptions: Map(), backlogs: Map(), deadline: none }
}

// Says that only the topic's terms have changed, which may bring its deadline forward.
pub spec fn has_new_terms(topic: Name, terms: Terms, was: Ring, ring: Ring) -> Bool {
  ring.subscriptions.get(topic) == terms
    and differ_only_on(topic, ring, was)
    and if was.backlogs.get(topic) is some(before) {
      ring.backlogs.get(topic) is some(after)
        and after.lines == before.lines
        and after.since == before.since
        and after.deadline == min(before.deadline, before.since + terms.limit)
    } else {
      not ring.backlogs.has(topic)
    }
}

// Adds a subscription, or changes its terms.
pub fn Ring.subscribe(edit self, topic: Name, terms: Terms) fails Refusal {
  claim fails
    == (old @subscriptions.size == max_subscriptions and not (old @subscriptions).has(topic))
  claim if fails { identical(self, old self) } else { has_new_terms(topic, terms, old self, self) }

  if @subscriptions.size >= max_subscriptions and not @subscriptions.has(topic) {
    fail :too_many_topics
  }

  @subscriptions[topic] = terms
  if edit @backlogs.get(topic) is some(backlog) { backlog.tighten(terms.limit) }
  @deadline = earliest_deadline(@backlogs)
}

// Also drops what's waiting on the topic, so that it can't wake the ring.
pub fn Ring.unsubscribe(edit self, topic: Name) {
  claim not @subscriptions.has(topic) and differ_only_on(topic, self, old self)

  @subscriptions.swap_remove(topic)
  @backlogs.swap_remove(topic)
  @deadline = earliest_deadline(@backlogs)
}

pub spec fn Ring.can_hold(self, topic: Name, line: Line) -> Bool {
  terms = @subscriptions.get(topic) else return false
  backlog = @backlogs.get(topic) else return line.size <= @size_limit
  line.size <= @size_limit and backlog.has_room(line, terms.keep)
}

// Says that the line has joined or replaced what's waiting on its topic, and nothing else has
// changed. The first message sets the deadline, and no later one moves it.
pub spec fn has_added(topic: Name, line: Line, now: MonotonicTime, was: Ring, ring: Ring) -> Bool {
  identical(ring.subscriptions, was.subscriptions)
    and differ_only_on(topic, ring, was)
    and ring.backlogs.get(topic) is some(after)
    and ring.subscriptions.get(topic) is some(terms)
    and if was.backlogs.get(topic) is some(before) {
      after.deadline == before.deadline
        and after.since == before.since
        and after.lines == if terms.keep == :latest { [line] } else { before.lines + [line] }
    } else {
      after.deadline == now + terms.limit and after.since == now and after.lines == [line]
    }
}

pub type Outcome = accepted | not_subscribed | too_large | no_room

// Holds a message that was published at `now`, until the ring's next burst.
pub fn Ring.offer(edit self, topic: Name, line: Line, now: MonotonicTime) -> Outcome {
  claim (result == :accepted) == (old self).can_hold(topic, line)
  claim if result == :accepted {
    has_added(topic, line, now, old self, self)
  } else {
    identical(self, old self)
  }

  terms = @subscriptions.get(topic) else return :not_subscribed
  if line.size > @size_limit { return :too_large }
  if edit @backlogs.get(topic) is some(backlog) {
    if not backlog.has_room(line, terms.keep) { return :no_room }
    backlog.add(line, terms.keep)
  } else {
    @backlogs[topic] = Backlog(line, now, terms.limit)
    @deadline = earliest_deadline(@backlogs)
  }

  :accepted
}

// If any deadline comes by `horizon`, takes everything that's waiting, and returns its datagrams.
pub fn Ring.take_burst(edit self, horizon: MonotonicTime) -> List<List<u8>>? {
  claim (result is not none) == any _, backlog in old @backlogs { backlog.deadline <= horizon }
  claim if result is none { identical(self, old self) } else { @backlogs.is_empty() }
  claim identical(@subscriptions, old @subscriptions) and @size_limit == old @size_limit
  claim if result is some(datagrams) {
    every datagram in datagrams { datagram.size <= @size_limit and datagram.last() == '\n' }
  }

  claim if result is some(datagrams) {
    datagrams.flat_map(datagram => datagram)
      == most_urgent_first(old @backlogs).flat_map(line => line)
  }

  if (try @deadline) > horizon { return none }
  lines = most_urgent_first(replace(edit @backlogs, Map()))
  @deadline = none
  packing.pack(lines, @size_limit)
}

// A long burst takes a while to send, so what's due goes ahead of what can wait.
pub fn most_urgent_first(take backlogs: Map<Name, Backlog>) -> List<Line> {
  claim result.size == (old backlogs).values().sum(backlog => backlog.lines.size)
  claim every _, backlog in old backlogs {
    every line in backlog.lines { result.has(line) }
  }

  // Each topic's messages stay together and in order, and none is repeated.
  claim any entries: List<(Name, Backlog)> {
    is_permutation(entries, (old backlogs).into_list())
      and result == entries.flat_map(entry => entry.1.lines)
      and every i in 1..entries.size { entries[i - 1].1.deadline <= entries[i].1.deadline }
  }

  var ordered = backlogs.into_list(), lines = List<Line>()
  ordered.sort_by(((_, backlog)) => backlog.deadline)
  spec entries = ordered
  for at, (_, backlog) in take ordered {
    invariant lines.size == entries[..at].sum(done => done.1.lines.size)
    invariant lines == entries[..at].flat_map(done => done.1.lines)
    invariant every done in entries[..at] {
      every line in done.1.lines { lines.has(line) }
    }

    lines.append(backlog.into_lines())
  }

  lines
}
