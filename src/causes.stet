// Counts the bursts that each of a ring's subscriptions really began.
import ./terms { Name }

pub type Causes { pub readonly bursts: Map<Name, i128>, pub readonly total: i128 }

pub fn Causes.new() -> Causes { Causes { bursts: Map(), total: 0 } }

pub fn Causes.add(edit self, topic: Name) {
  @bursts.get_or_insert(topic, 0) += 1
  @total += 1
}

pub data Costliest { topic: Name, bursts: i128, total: i128 }

// A tie goes to the first by name. Returns none if no burst has been counted.
pub fn Causes.costliest(self) -> Costliest? {
  (topic, bursts) = try @bursts.into_list().min_by(((topic, bursts)) => (-bursts, topic[..]))
  Costliest { topic, bursts, total: @total }
}
