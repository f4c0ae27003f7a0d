// Chooses a ring's limits for a budget of wakeups.
import ./terms { DelayLimit, Name, Rate, max_delay_limit }
import ./traffic { Forecast, Traffic, longer_limits_cost_no_more }

// A level is a limit that's counted in steps.
const step = 100ms
const top_level = max_delay_limit / step

type Level = Int where 0 <= it <= top_level

pub data Plan {
  budget: Int,
  limits: List<DelayLimit>,
  forecast: Forecast,  // which has more wakeups than the budget only if that's out of reach
}

// Says that the limit is the present one, or a longer multiple of 100 ms that's within the cap.
spec fn is_choice(
  traffic: Traffic,
  caps: Map<Name, DelayLimit>,
  at: Int,
  limit: DelayLimit,
) -> Bool {
  if not (0 <= at < traffic.subscriptions.size) { return false }
  present = traffic.subscriptions.value_at(at).limit
  cap = caps.get(traffic.subscriptions.key_at(at)) else 24h
  limit == present or (present < limit <= cap and limit.micros() % 100_000 == 0)
}

spec fn are_choices(traffic: Traffic, caps: Map<Name, DelayLimit>, limits: [DelayLimit]) -> Bool {
  limits.size == traffic.subscriptions.size
    and every at, limit in limits { is_choice(traffic, caps, at, limit) }
}

// Says that any shorter choice for that one subscription would miss the goal.
spec fn is_needed(
  traffic: Traffic,
  caps: Map<Name, DelayLimit>,
  limits: [DelayLimit],
  at: Int,
  goal: Int,
) -> Bool {
  0 <= at < limits.size
    and limits.size == traffic.subscriptions.size
    and every shorter: DelayLimit {
      if shorter < limits[at] and is_choice(traffic, caps, at, shorter) {
        traffic.wakeups(limits.with_item_at(at, shorter)).size > goal
      }
    }
}

fn budget_for(rate: Rate, span: Duration) -> Int { 1 + rate * span.seconds() / 3600 }

// The subscription's longest choice that's within the level, or else its present limit.
fn choice(traffic: Traffic, caps: Map<Name, DelayLimit>, at: Size, level: Level) -> DelayLimit {
  proved require at < traffic.subscriptions.size
  claim is_choice(traffic, caps, at, result)
  claim result <= 100ms * level or result == traffic.subscriptions.value_at(at).limit
  claim every other: DelayLimit {
    if is_choice(traffic, caps, at, other) and other < 100ms * (level + 1) { other <= result }
  }

  cap = caps.get(traffic.subscriptions.key_at(at)) else max_delay_limit
  max(traffic.subscriptions.value_at(at).limit, step * min(level, cap / step))
}

fn choices(traffic: Traffic, caps: Map<Name, DelayLimit>, level: Level) -> List<DelayLimit> {
  claim are_choices(traffic, caps, result)
  claim every at, limit in result { limit == choice(traffic, caps, at, level) }

  List.filled_by(traffic.subscriptions.size, at => choice(traffic, caps, at, level))
}

// The subscriptions' positions, with the shortest present limit first and ties by name.
fn most_urgent_first(traffic: Traffic) -> List<Int> {
  claim every at in result { 0 <= at < traffic.subscriptions.size }
  claim every at in 0..traffic.subscriptions.size { result.has(at) }

  subscriptions = traffic.subscriptions
  List
    .filled_by(subscriptions.size, at => at)
    .sorted_by(at => (subscriptions.value_at(at).limit, subscriptions.key_at(at)[..]))
}

fn with_limit(limits: [DelayLimit], at: Size, limit: DelayLimit) -> List<DelayLimit> {
  proved require at < limits.size
  claim result == limits.with_item_at(at, limit)

  var changed = copy limits
  changed[at] = limit
  changed
}

// Gives one subscription its shortest choice that still meets the goal.
fn shorten(
  traffic: Traffic,
  caps: Map<Name, DelayLimit>,
  limits: [DelayLimit],
  at: Size,
  goal: Int,
) -> List<DelayLimit> {
  proved require are_choices(traffic, caps, limits) and at < limits.size
  proved require traffic.wakeups(limits).size <= goal
  claim are_choices(traffic, caps, result) and traffic.wakeups(result).size <= goal
  claim result[at] <= limits[at] and result == limits.with_item_at(at, result[at])
  claim is_needed(traffic, caps, result, at, goal)

  level = (limits[at] / step).partition_point(each => {
    traffic.wakeups(with_limit(limits, at, choice(traffic, caps, at, each))).size > goal
  })

  shortened = with_limit(limits, at, choice(traffic, caps, at, level))
  prove every shorter: DelayLimit {
    if shorter < shortened[at] and is_choice(traffic, caps, at, shorter) {
      traffic.wakeups(shortened.with_item_at(at, shorter)).size > goal
    }
  } by {
    longer_limits_cost_no_more(
      traffic,
      shortened.with_item_at(at, shorter),
      with_limit(limits, at, choice(traffic, caps, at, level - 1)),
    )
  }

  shortened
}

// Shortening the others never makes room to shorten this one, so one pass is enough.
proof fn stays_needed(
  traffic: Traffic,
  caps: Map<Name, DelayLimit>,
  was: [DelayLimit],
  limits: [DelayLimit],
  at: Int,
  goal: Int,
) {
  require is_needed(traffic, caps, was, at, goal), limits.size == was.size
  require every i in 0..was.size { limits[i] <= was[i] }
  claim is_needed(traffic, caps, limits, at, goal)

  prove every shorter: DelayLimit {
    if shorter < limits[at] and is_choice(traffic, caps, at, shorter) {
      traffic.wakeups(limits.with_item_at(at, shorter)).size > goal
    }
  } by {
    longer_limits_cost_no_more(
      traffic,
      limits.with_item_at(at, shorter),
      was.with_item_at(at, shorter),
    )
  }
}

// A longer limit never costs a wakeup, so both steps can search by halves.
pub fn plan(traffic: Traffic, rate: Rate, caps: Map<Name, DelayLimit>) -> Plan {
  claim result.budget == 1 + rate * traffic.span().seconds() / 3600
  claim are_choices(traffic, caps, result.limits)
  claim result.forecast == traffic.forecast(result.limits)
  claim result.forecast.wakeups == traffic.wakeups(result.limits).size

  // It meets the budget if any choices do, and otherwise no choices come closer.
  claim every other: List<DelayLimit> {
    if are_choices(traffic, caps, other) {
      result.forecast.wakeups <= max(result.budget, traffic.wakeups(other).size)
    }
  }

  claim every at in 0..result.limits.size {
    is_needed(traffic, caps, result.limits, at, max(result.budget, result.forecast.wakeups))
  }

  budget = budget_for(rate, traffic.span())
  longest = choices(traffic, caps, top_level)
  goal = max(budget, traffic.wakeups(longest).size)
  prove every other: List<DelayLimit> {
    if are_choices(traffic, caps, other) {
      traffic.wakeups(longest).size <= traffic.wakeups(other).size
    }
  } by {
    longer_limits_cost_no_more(traffic, other, longest)
  }

  level =
    top_level.partition_point(each => traffic.wakeups(choices(traffic, caps, each)).size > goal)

  var limits = choices(traffic, caps, level)
  order = most_urgent_first(traffic)
  for done, at in order {
    invariant are_choices(traffic, caps, limits) and traffic.wakeups(limits).size <= goal
    invariant every i in 0..done { is_needed(traffic, caps, limits, order[i], goal) }

    spec was = limits
    limits = shorten(traffic, caps, limits, at, goal)
    prove every i in 0..done { is_needed(traffic, caps, limits, order[i], goal) } by {
      stays_needed(traffic, caps, was, limits, order[i], goal)
    }
  }

  Plan { budget, forecast: traffic.forecast(limits), limits }
}
