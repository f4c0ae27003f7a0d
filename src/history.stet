// The messages that were recently published for one ring, without their values.
import ./chunked
import ./terms { Name }

pub const max_age = 1h
pub const max_arrivals = 5_000

pub data Arrival { topic: Name, size: u16, time: MonotonicTime }

pub spec fn are_in_order(arrivals: [Arrival]) -> Bool {
  every i in 0..arrivals.size {
    every j in i..arrivals.size { arrivals[i].time <= arrivals[j].time }
  }
}

// It's cheap to copy, since each question takes a copy while other requests wait.
pub type History {
  pub readonly arrivals: chunked.Queue<Arrival>,
  pub readonly lost: ProofOnly<List<Arrival>>,  // what else `arrivals` would have with more room
  pushed_out: Map<Name, MonotonicTime>,         // when each topic's newest lost message came
}
  claim @arrivals.size <= max_arrivals
  claim are_in_order(@arrivals.items())
  claim every arrival in @lost {
    @pushed_out.get(arrival.topic) is some(time) and arrival.time <= time
  }
  claim every topic, time in @pushed_out {
    any arrival in @lost { arrival.topic == topic and arrival.time == time }
  }

pub fn History.new() -> History {
  claim result.arrivals.size == 0 and result.lost.is_empty()

  History { arrivals: chunked.Queue.new<Arrival>(), lost: proof_only([]), pushed_out: Map() }
}

// The clock shouldn't go backward, but a proof can't know that, and it's no reason to stop the
// broker. So an arrival is never given an earlier time than the one before it.
pub fn History.record(edit self, take arrival: Arrival) {
  claim if every earlier in (old @arrivals).items() { earlier.time <= (old arrival).time } {
    @arrivals.items() == (old @arrivals).items().last_items(max_arrivals - 1) + [old arrival]
  }

  // Whatever makes way for it is noted as lost.
  claim @lost
    == old @lost + (old @arrivals).items().first_items(old @arrivals.size + 1 - @arrivals.size)

  if @arrivals.last() is some(previous) { arrival.time = max(arrival.time, previous.time) }
  if @arrivals.size == max_arrivals and @arrivals.pop_front() is some(oldest) {
    @lost = proof_only(@lost + [oldest])
    edit newest = @pushed_out.get_or_insert(oldest.topic, oldest.time)
    newest = max(newest, oldest.time)
  }

  @arrivals.push_back(arrival)
}

fn without_topic(take arrivals: chunked.Queue<Arrival>, topic: Name) -> chunked.Queue<Arrival> {
  claim result.items() == (old arrivals).items().filter(arrival => arrival.topic != topic)

  var kept = chunked.Queue.new<Arrival>()
  for done in 0..arrivals.size {
    invariant arrivals.items() == (old arrivals).items()[done..]
    invariant kept.items() == (old arrivals).items()[..done].filter(each => each.topic != topic)

    if arrivals.pop_front() is some(arrival) and arrival.topic != topic { kept.push_back(arrival) }
  }

  kept
}

pub fn History.forget(edit self, topic: Name) {
  claim @arrivals.items() == (old @arrivals).items().filter(arrival => arrival.topic != topic)
  claim @lost == (old @lost).filter(arrival => arrival.topic != topic)

  @arrivals = without_topic(replace(edit @arrivals, chunked.Queue.new<Arrival>()), topic)
  @lost = proof_only(@lost.filter(arrival => arrival.topic != topic))
  @pushed_out.swap_remove(topic)
}

// Returns the oldest first.
pub fn History.recent(self, now: MonotonicTime) -> List<Arrival> {
  claim result.size <= max_arrivals and are_in_order(result)
  claim result == @arrivals.items().filter(arrival => now - arrival.time <= 1h)

  var arrivals = @arrivals.list()
  arrivals.retain(arrival => now - arrival.time <= max_age)
  arrivals
}

pub spec fn History.has_lost_recent(self, now: MonotonicTime) -> Bool {
  any arrival in @lost { now - arrival.time <= 1h }
}

// Whether `recent` would have more messages if there were room for them.
pub fn History.is_cut_short(self, now: MonotonicTime) -> Bool {
  claim result == @has_lost_recent(now)

  @pushed_out.any((_, time) => now - time <= max_age)
}
