// The messages that were recently published for one ring, without their values.
import ./terms { Name }

pub const max_age = 1h
pub const max_arrivals = 5_000

pub data Arrival { topic: Name, size: u16, time: MonotonicTime }

pub type History { arrivals: Deque<Arrival> }
  claim @arrivals.size <= max_arrivals

pub fn History.new() -> History { History { arrivals: Deque() } }

pub fn History.record(edit self, take arrival: Arrival) {
  if @arrivals.size == max_arrivals { @arrivals.pop_front() }
  @arrivals.push_back(arrival)
}

pub fn History.forget(edit self, topic: Name) {
  @arrivals.retain(arrival => arrival.topic != topic)
}

// Returns the oldest first.
pub fn History.recent(self, now: MonotonicTime) -> List<Arrival> {
  claim result.size <= max_arrivals

  @arrivals.filter(arrival => now - arrival.time <= max_age).into_list()
}
