// Replays a ring's recent traffic to find what each subscription costs, and what relaxing it saves.
import ./terms { DelayLimit, Name, Terms, max_delay_limit }
import ./traffic { Traffic }

// What would change if one subscription had this limit, and the others stayed as they are.
pub data Saving {
  limit: DelayLimit,
  wakeups: Int,
  overflows: Bool,  // whether some backlog would fill up, so that the ring would miss messages
}

pub data Cost {
  topic: Name,
  terms: Terms,
  messages: Int,
  wakeups: Int,  // those that this subscription's deadlines forced
  savings: List<Saving>,
}

pub data Analysis {
  messages: Int,
  span: Duration,  // from the first message to the last
  wakeups: Int,
  costs: List<Cost>,  // with the one that forced the most wakeups first
}

// Doubling a short limit does little, so the first two also have floors.
fn relaxed_limits(limit: DelayLimit) -> List<DelayLimit> {
  claim every relaxed in result { relaxed > limit }

  candidates = [max(limit * 2, 1s), max(limit * 10, 10s)]
  shorter =
    candidates.filter(each => each < max_delay_limit).filter_map(each => DelayLimit.of(each))
  if limit < max_delay_limit { shorter + [max_delay_limit] } else { [] }
}

fn savings(traffic: Traffic, subscription: Size, wakeup_count: Size) -> List<Saving> {
  proved require subscription < traffic.subscriptions.size

  var limits = traffic.present_limits(), savings = List<Saving>()
  for limit in relaxed_limits(traffic.subscriptions.value_at(subscription).limit) {
    limits[subscription] = limit
    forecast = traffic.forecast(limits)
    savings.push(Saving {
      limit,
      wakeups: wakeup_count - forecast.wakeups,
      overflows: forecast.overflows,
    })
  }

  savings
}

// Replays the traffic under the present subscriptions.
pub fn analyze(traffic: Traffic) -> Analysis {
  wakeups = traffic.wakeups(traffic.present_limits())
  var costs = List.filled_by(traffic.subscriptions.size, at => Cost {
    topic: traffic.subscriptions.key_at(at),
    terms: traffic.subscriptions.value_at(at),
    messages: traffic.messages.count(message => message.subscription == at),
    wakeups: wakeups.count(wakeup => wakeup.subscription == at),
    savings: savings(traffic, at, wakeups.size),
  })

  costs.sort_by(cost => (-cost.wakeups, cost.topic[..]))
  Analysis { messages: traffic.messages.size, span: traffic.span(), wakeups: wakeups.size, costs }
}
