// Replays a ring's recent traffic to find what each subscription costs, and what relaxing it saves.
import ./backlog
import ./history { Arrival }
import ./replay { Window }
import ./terms { DelayLimit, Margin, Name, Terms, max_delay_limit }

// What would change if one subscription had this limit, and the others stayed as they are.
pub data Saving {
  limit: DelayLimit,
  wakeups: Int,
  overflows: Bool,  // whether some backlog would fill up, so that the ring would miss messages
}

pub data Cost {
  topic: Name,
  terms: Terms,
  messages: Int,
  wakeups: Int,  // those that this subscription's deadlines forced
  savings: List<Saving>,
}

pub data Analysis {
  messages: Int,
  span: Duration,  // from the first message to the last
  wakeups: Int,
  costs: List<Cost>,  // with the one that forced the most wakeups first
}

// An arrival, with its subscription's position in place of the topic.
data Message { subscription: Size, size: u16, time: MonotonicTime }

type Traffic { terms: List<Terms>, messages: List<Message>, margin: Margin }
  claim every message in @messages { message.subscription < @terms.size }
  claim every i in 0..@messages.size {
    every j in i..@messages.size { @messages[i].time <= @messages[j].time }
  }

// Doubling a short limit does little, so the first two also have floors.
fn relaxed_limits(limit: DelayLimit) -> List<DelayLimit> {
  claim every relaxed in result { relaxed > limit }

  candidates = [max(limit * 2, 1s), max(limit * 10, 10s)]
  shorter =
    candidates.filter(each => each < max_delay_limit).filter_map(each => DelayLimit.of(each))
  if limit < max_delay_limit { shorter + [max_delay_limit] } else { [] }
}

// A replaced value needs no special case. It hands its deadline on to the newer one, so a burst
// comes at the same time as if both had been kept.
fn Traffic.windows(self, limits: [DelayLimit]) -> List<Window> {
  proved require limits.size == @terms.size
  claim result.size == @messages.size and replay.is_traffic(result)

  var windows = List<Window>(), shift = 0s
  windows.reserve(@messages.size)
  for message in @messages {
    arrived = message.time + shift
    wait = max(limits[message.subscription] - @margin, 0s)
    windows.push(Window { subscription: message.subscription, arrived, due: arrived + wait })

    // A message that can't wait is sent before the next is read, even if the clock hasn't moved.
    // That leaves nothing waiting, so moving all the later ones by a tick changes nothing else.
    if wait == 0s { shift += 1us }
  }

  windows
}

// What one subscription has waiting for the wakeup at that position.
data Load { wakeup: Int = 0, messages: Int = 0, bytes: Int = 0 }

fn Traffic.overflows(self, windows: [Window], wakeups: [Window]) -> Bool {
  proved require windows.size == @messages.size

  var loads = List.filled(@terms.size, Load {}), next = 0
  for at, message in @messages {
    while next < wakeups.size and wakeups[next].due < windows[at].arrived { next += 1 }

    if @terms[message.subscription].keep == :latest { continue }
    edit load = loads[message.subscription]
    if load.wakeup != next { load = Load { wakeup: next } }
    if load.messages >= backlog.max_messages or load.bytes > backlog.max_bytes - Int(message.size) {
      return true
    }

    load.messages += 1
    load.bytes += message.size
  }

  false
}

fn Traffic.savings(self, subscription: Size, wakeup_count: Size) -> List<Saving> {
  proved require subscription < @terms.size

  var limits = @terms.map(terms => terms.limit), savings = List<Saving>()
  for limit in relaxed_limits(@terms[subscription].limit) {
    limits[subscription] = limit
    windows = @windows(limits)
    wakeups = replay.wakeups(windows)
    savings.push(Saving {
      limit,
      wakeups: wakeup_count - wakeups.size,
      overflows: @overflows(windows, wakeups),
    })
  }

  savings
}

// Replays the arrivals under the present subscriptions, starting with nothing waiting.
pub fn analyze(subscriptions: Map<Name, Terms>, arrivals: [Arrival], margin: Margin) -> Analysis {
  proved require history.are_in_order(arrivals)

  messages = arrivals.filter_map(arrival => {
    subscription = try subscriptions.position(arrival.topic)
    Message { subscription, size: arrival.size, time: arrival.time }
  })

  traffic = Traffic { terms: subscriptions.values(), messages, margin }
  wakeups = replay.wakeups(traffic.windows(traffic.terms.map(terms => terms.limit)))

  var costs = List.filled_by(subscriptions.size, at => Cost {
    topic: subscriptions.key_at(at),
    terms: subscriptions.value_at(at),
    messages: traffic.messages.count(message => message.subscription == at),
    wakeups: wakeups.count(wakeup => wakeup.subscription == at),
    savings: traffic.savings(at, wakeups.size),
  })

  costs.sort_by(cost => (-cost.wakeups, cost.topic[..]))
  span = if traffic.messages[..] is [first, .., last] { last.time - first.time } else { 0s }
  Analysis { messages: traffic.messages.size, span, wakeups: wakeups.size, costs }
}
