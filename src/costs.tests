import ./history { Arrival }
import ./terms { Keep }

// Publishes `count` messages of `size` bytes on the topic, one in each period.
data Stream {
  topic: Name,
  limit: DelayLimit,
  period: Duration,
  count: Int,
  keep: Keep = :all,
  size: u16 = 10,
}

fn analyze_streams(streams: [Stream]) -> Analysis {
  start = Clock.monotonic()
  subscriptions =
    Map.of(streams, each => (each.topic, Terms { limit: each.limit, keep: each.keep }))
  arrivals = streams.flat_map(each => List.filled_by(each.count, n => {
    Arrival { topic: each.topic, size: each.size, time: start + each.period * n }
  }))

  analyze(Traffic(subscriptions, arrivals.sorted_by(arrival => arrival.time), 10ms))
}

fn Cost.saved(self) -> List<(DelayLimit, Int)> {
  @savings.map(saving => (saving.limit, saving.wakeups))
}

test "the costliest subscription is the one that forces wakeups, and not the busiest" {
  analysis = analyze_streams([
    Stream { topic: "steps", limit: 30s, period: 100ms, count: 590 },
    Stream { topic: "pulse", limit: 200ms, period: 1s, count: 60 },
  ])
  expect analysis.messages == 650 and analysis.wakeups == 60
  [pulse, steps] = analysis.costs[..] else panic("there are two subscriptions")
  expect (pulse.topic, pulse.messages, pulse.wakeups) == ("pulse", 60, 60)
  expect pulse.saved() == [(1s, 0), (10s, 54), (24h, 58)]
  expect steps.wakeups == 0 and steps.saved() == [(1m, 0), (5m, 0), (24h, 0)]
}

test "relaxing a subscription saves nothing if another would wake the ring as often" {
  analysis = analyze_streams([
    Stream { topic: "a", limit: 50ms, period: 1s, count: 10 },
    Stream { topic: "b", limit: 90ms, period: 1s, count: 10 },
  ])
  expect analysis.costs.map(cost => cost.wakeups) == [10, 0]
  expect analysis.costs[0].savings.all(saving => saving.wakeups == 0)
}

test "a saving is flagged if it would fill a backlog" {
  (size, fitting) = each((u16(10), 1000), (u16(1024), 64))
  extra = each(0, 1)
  keep = each(Keep.all, Keep.latest)
  stream = Stream { topic: "a", limit: 0s, period: 1s, count: fitting + extra, keep, size }
  flags = analyze_streams([stream]).costs[0].savings.map(saving => saving.overflows)
  expect flags == [false, false, extra == 1 and keep == :all]
}

test "a saving is flagged whichever subscription's backlog it would fill" {
  position = each(0..3)
  extra = each(0, 1)
  var streams: List<Stream> = [
    Stream { topic: "a", limit: 24h, period: 1s, count: 600 },
    Stream { topic: "b", limit: 24h, period: 1s, count: 600 },
  ]
  streams.insert(position, Stream { topic: "busy", limit: 0s, period: 1s, count: 1000 + extra })
  busy = analyze_streams(streams).costs[0]
  expect busy.topic == "busy"
  expect busy.savings.map(saving => saving.overflows) == [false, false, extra == 1]
}

test "a saving is flagged if it would fill the backlog of a subscription that rides along" {
  analysis = analyze_streams([
    Stream { topic: "pulse", limit: 0s, period: 500ms, count: 24 },
    Stream { topic: "log", limit: 24h, period: 5ms, count: 2400 },
  ])
  expect analysis.costs[0].topic == "pulse"
  expect analysis.costs[0].savings.map(saving => saving.overflows) == [false, true, true]
}

test "a message that comes just as its burst is due needs room in the backlog" {
  period = each(990us, 991us)
  analysis = analyze_streams([Stream { topic: "a", limit: 0s, period, count: 1001 }])
  expect analysis.costs[0].savings[0].overflows == (period == 990us)
}

test "only limits that a ring could ask for are tried" {
  expect relaxed_limits(0s) == [1s, 10s, 24h]
  expect relaxed_limits(3h) == [6h, 24h]
  expect relaxed_limits(12h) == [24h]
  expect relaxed_limits(24h).is_empty()
}

test "messages that are sent at once fill no backlog, even if they come together" {
  analysis = analyze_streams([
    Stream { topic: "call", limit: 0s, period: 0s, count: 1001 },
    Stream { topic: "log", limit: 1h, period: 0s, count: 1 },
  ])
  expect analysis.costs.map(cost => cost.wakeups) == [1001, 1]
  expect analysis.costs[0].savings.all(saving => saving.overflows)
  expect not analysis.costs[1].savings.any(saving => saving.overflows)
}
