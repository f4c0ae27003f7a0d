// Counts the bursts that each of a ring's subscriptions really began.
import ./terms { Name }

pub type Causes { pub readonly bursts: Map<Name, i128>, pub readonly total: i128 }
  claim every _, count in @bursts { count > 0 }
  claim @total == @bursts.values().sum()

pub fn Causes.new() -> Causes {
  claim result.bursts.is_empty()

  Causes { bursts: Map(), total: 0 }
}

pub spec fn Causes.begun_by(self, topic: Name) -> Int { @bursts.get(topic) else 0 }

// Says that the topic has begun one more burst, and no other has.
pub spec fn has_added(topic: Name, was: Causes, causes: Causes) -> Bool {
  every each: Name {
    causes.begun_by(each) == was.begun_by(each) + if each == topic { 1 } else { 0 }
  }
}

pub fn Causes.add(edit self, topic: Name) {
  claim has_added(topic, old self, self)

  @bursts.get_or_insert(topic, 0) += 1
  @total += 1
}

pub data Costliest { topic: Name, bursts: i128, total: i128 }

// Says that the topic has begun a burst, that no other has begun more, and that it's the first by
// name of any that have begun as many. There's none only if no burst has been counted.
pub spec fn is_costliest(costliest: Costliest?, causes: Causes) -> Bool {
  blamed = costliest else return causes.bursts.is_empty()
  blamed.bursts > 0
    and blamed.bursts == causes.begun_by(blamed.topic)
    and blamed.total == causes.bursts.values().sum()
    and every topic, bursts in causes.bursts {
      bursts < blamed.bursts or (bursts == blamed.bursts and blamed.topic <= topic)
    }
}

pub fn Causes.costliest(self) -> Costliest? {
  claim is_costliest(result, self)

  (topic, bursts) = try @bursts.into_list().min_by(((topic, bursts)) => (-bursts, topic[..]))
  Costliest { topic, bursts, total: @total }
}
