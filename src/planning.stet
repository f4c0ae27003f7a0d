// Chooses a ring's limits for a budget of wakeups.
import ./terms { DelayLimit, Name, Rate, max_delay_limit }
import ./traffic { Outcome, Traffic }

// A level is a limit that's counted in steps.
const step = 100ms
const top_level = max_delay_limit / step

type Level = Int where 0 <= it <= top_level

pub data Plan {
  budget: Int,
  limits: List<DelayLimit>,
  outcome: Outcome,  // which has more wakeups than the budget only if that's out of reach
}

fn budget_for(rate: Rate, span: Duration) -> Int { 1 + rate * span.seconds() / 3600 }

// The subscription's longest choice that's within the level, or else its present limit.
fn choice(traffic: Traffic, caps: Map<Name, DelayLimit>, at: Size, level: Level) -> DelayLimit {
  proved require at < traffic.subscriptions.size

  cap = caps.get(traffic.subscriptions.key_at(at)) else max_delay_limit
  max(traffic.subscriptions.value_at(at).limit, step * min(level, cap / step))
}

fn choices(traffic: Traffic, caps: Map<Name, DelayLimit>, level: Level) -> List<DelayLimit> {
  List.filled_by(traffic.subscriptions.size, at => choice(traffic, caps, at, level))
}

// The subscriptions' positions, with the shortest present limit first and ties by name.
fn most_urgent_first(traffic: Traffic) -> List<Int> {
  subscriptions = traffic.subscriptions
  List
    .filled_by(subscriptions.size, at => at)
    .sorted_by(at => (subscriptions.value_at(at).limit, subscriptions.key_at(at)[..]))
}

// A longer limit never costs a wakeup, so both steps can search by halves.
pub fn plan(traffic: Traffic, rate: Rate, caps: Map<Name, DelayLimit>) -> Plan {
  budget = budget_for(rate, traffic.span())
  goal = max(budget, traffic.wakeups(choices(traffic, caps, top_level)).size)
  level =
    top_level.partition_point(each => traffic.wakeups(choices(traffic, caps, each)).size > goal)

  var limits = choices(traffic, caps, level)
  for at in most_urgent_first(traffic) {
    lowest = level.partition_point(each => {
      var tried = copy limits
      tried[at] = choice(traffic, caps, at, each)
      traffic.wakeups(tried).size > goal
    })

    limits[at] = choice(traffic, caps, at, lowest)
  }

  Plan { budget, outcome: traffic.outcome(limits), limits }
}
