// Takes each message's arrival and due time in seconds, and returns the positions of those that
// force a wakeup.
fn forced_by(spans: [(Int, Int)]) -> List<Int> {
  start = Clock.monotonic()
  windows = List.filled_by(spans.size, at => {
    arrived = Instant { time: start + 1s * spans[at].0, order: 0 }
    Window { subscription: at, arrived, due: Instant { time: start + 1s * spans[at].1, order: 0 } }
  })

  wakeups(windows).map(window => Int(window.subscription))
}

test "an urgent message takes a patient one with it" {
  expect forced_by([(0, 60), (5, 6), (7, 67)]) == [1, 2]
}

test "a message that arrives just as a burst is due joins it" {
  expect forced_by([(0, 5), (5, 9), (5, 5)]) == [0]
}

test "no traffic needs no wakeups" { expect forced_by([]).is_empty() }
