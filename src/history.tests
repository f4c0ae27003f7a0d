test "a history has the last hour" {
  start = Clock.monotonic()
  var history = History()
  for minute in 0..90 {
    history.record(Arrival { topic: "a", size: 2, time: start + 1m * minute })
  }

  expect history.recent(start + 89m).first()?.time == start + 29m
  expect history.recent(start + 3h).is_empty()
}

test "a busy history has the last 5,000 messages" {
  start = Clock.monotonic()
  var history = History()
  for ms in 0..5_001 {
    history.record(Arrival { topic: "a", size: 2, time: start + 1ms * ms })
  }

  recent = history.recent(start + 1m)
  expect recent.size == 5_000 and recent[0].time == start + 1ms
}

test "a history stays in order if it's given an earlier time" {
  start = Clock.monotonic()
  var history = History()
  for second in [5, 3, 8] {
    history.record(Arrival { topic: "a", size: 2, time: start + 1s * second })
  }

  expect history.recent(start + 1m).map(arrival => arrival.time - start) == [5s, 5s, 8s]
}
