// A ring's recent messages, to be replayed under any limits.
import ./backlog
import ./history { Arrival }
import ./replay { Instant, Window }
import ./terms { DelayLimit, Margin, Name, Terms }

// An arrival, with its subscription's position in place of the topic.
pub data ReplayedMessage { subscription: Size, size: u16, time: MonotonicTime }

// A list of limits has one for each subscription, in the same order.
pub type Traffic {
  pub readonly subscriptions: Map<Name, Terms>,
  pub readonly messages: List<ReplayedMessage>,
  pub readonly margin: Margin,
}
  claim every message in @messages { message.subscription < @subscriptions.size }
  claim every i in 0..@messages.size {
    every j in i..@messages.size { @messages[i].time <= @messages[j].time }
  }

pub fn Traffic.new(
  subscriptions: Map<Name, Terms>,
  arrivals: [Arrival],
  margin: Margin,
) -> Traffic {
  proved require history.are_in_order(arrivals)

  messages = arrivals.filter_map(arrival => {
    subscription = try subscriptions.position(arrival.topic)
    ReplayedMessage { subscription, size: arrival.size, time: arrival.time }
  })

  Traffic { subscriptions, messages, margin }
}

// From the first message to the last.
pub fn Traffic.span(self) -> Duration {
  if @messages[..] is [first, .., last] { last.time - first.time } else { 0s }
}

pub fn Traffic.present_limits(self) -> List<DelayLimit> {
  @subscriptions.map((_, terms) => terms.limit)
}

// The present limits, but for those that are changed.
pub fn Traffic.limits_with(self, changes: Map<Name, DelayLimit>) -> List<DelayLimit> {
  @subscriptions.map((topic, terms) => changes.get(topic) else terms.limit)
}

// A replaced value needs no special case. It hands its deadline on to the newer one, so a burst
// comes at the same time as if both had been kept.
fn Traffic.window(self, at: Size, limits: [DelayLimit]) -> Window {
  proved require at < @messages.size and limits.size == @subscriptions.size

  message = @messages[at]
  arrived = Instant { time: message.time, order: at }
  wait = limits[message.subscription] - @margin

  // Sending takes no time in a replay, so a message that can't wait leaves before the next comes,
  // even if the clock hasn't moved. Any other is joined by those that come just as it's due.
  due = if wait <= 0s {
    arrived
  } else {
    Instant { time: message.time + wait, order: @messages.size }
  }

  Window { subscription: message.subscription, arrived, due }
}

fn Traffic.windows(self, limits: [DelayLimit]) -> List<Window> {
  proved require limits.size == @subscriptions.size
  claim result.size == @messages.size and replay.is_traffic(result)
  claim every at in 0..result.size { result[at] == @window(at, limits) }

  List.filled_by(@messages.size, at => @window(at, limits))
}

// Returns the message that forces each wakeup, starting with nothing waiting.
pub fn Traffic.wakeups(self, limits: [DelayLimit]) -> List<Window> {
  proved require limits.size == @subscriptions.size

  replay.wakeups(@windows(limits))
}

// The wakeups under the shorter limits would serve for the longer ones too.
pub proof fn longer_limits_cost_no_more(
  traffic: Traffic,
  shorter: [DelayLimit],
  longer: [DelayLimit],
) {
  require shorter.size == traffic.subscriptions.size, longer.size == shorter.size
  require every at in 0..shorter.size { shorter[at] <= longer[at] }
  claim traffic.wakeups(longer).size <= traffic.wakeups(shorter).size

  times = traffic.wakeups(shorter).map(wakeup => wakeup.due)
  replay.no_schedule_has_fewer(traffic.windows(longer), times)
}

// What one subscription has waiting for the wakeup at that position.
data Waiting { wakeup: Int = 0, messages: Int = 0, bytes: Int = 0 }

fn Traffic.overflows(self, wakeups: [Window]) -> Bool {
  var backlogs = List.filled(@subscriptions.size, Waiting {}), next = 0
  for at, message in @messages {
    arrived = Instant { time: message.time, order: at }
    while next < wakeups.size and wakeups[next].due < arrived { next += 1 }

    if @subscriptions.value_at(message.subscription).keep == :latest { continue }
    edit waiting = backlogs[message.subscription]
    if waiting.wakeup != next { waiting = Waiting { wakeup: next } }
    if waiting.messages >= backlog.max_messages { return true }
    if waiting.bytes > backlog.max_bytes - Int(message.size) { return true }

    waiting.messages += 1
    waiting.bytes += message.size
  }

  false
}

// What the traffic would cost under some limits.
pub data Forecast {
  wakeups: Size,
  overflows: Bool,  // whether some backlog would fill up, so that the ring would miss messages
}

pub fn Traffic.forecast(self, limits: [DelayLimit]) -> Forecast {
  proved require limits.size == @subscriptions.size

  wakeups = @wakeups(limits)
  Forecast { wakeups: wakeups.size, overflows: @overflows(wakeups) }
}
